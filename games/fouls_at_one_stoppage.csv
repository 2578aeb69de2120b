game,period,clock,team,event,player,detail
g,1,10:00,Herons,lineup,,Ada;Bea;Cam;Dee;Eve
g,1,10:00,Otters,lineup,,Max;Ned;Oli;Pat;Quin
g,1,9:00,Otters,foul,Max,
g,1,9:00,Herons,sub,Fay,Eve
g,1,9:00,Otters,foul,Ned,
g,1,9:00,Herons,ft_made,Ada,1/2
g,1,9:00,Herons,sub,Gil,Dee
g,1,9:00,Otters,foul,Oli,technical
g,1,9:00,Herons,ft_made,Bea,1/1 technical
g,1,9:00,Herons,ft_made,Ada,2/2
g,1,8:40,Otters,made,Max,2
g,,,Herons,final,,3
g,,,Otters,final,,2
