game,period,clock,team,event,player,detail
g,1,9:00,Herons,lineup,,Ada;Bea;Cam;Dee;Eve
g,1,9:00,Otters,lineup,,Max;Ned;Oli;Pat;Quin
g,1,8:40,Otters,foul,Coach,technical
g,1,8:40,Herons,ft_made,Ada,1/1 technical
g,1,8:30,Herons,made,?,2
g,1,8:10,Otters,turnover,,
g,1,8:00,Otters,foul,?,personal
g,1,7:50,Herons,made,,3
g,,,Herons,final,,6
g,,,Otters,final,,0
