game,period,clock,team,event,player,detail
g,1,9:00,Herons,lineup,,Ada;Bea;Cam;Dee;Eve
g,1,9:00,Otters,lineup,,Max;Ned;Oli;Pat;Quin
g,1,8:40,Herons,made,Ada,2
g,1,8:20,Otters,turnover,Max,
g,1,8:00,Herons,made,Fay,3
g,1,7:40,Otters,made,Ned,2
g,1,7:30,Herons,lineup,,Ada;Bea;Cam;Dee;Fay
g,1,7:20,Herons,made,Fay,2
g,,,Herons,final,,7
g,,,Otters,final,,2
