game,period,clock,team,event,player,detail
g,1,9:00,Herons,lineup,,Ada;Bea;Cam;Dee;Eve
g,1,9:00,Otters,lineup,,Max;Ned;Oli;Pat;Quin
g,1,8:40,Herons,miss,Eve,2
g,1,8:38,Otters,rebound,Max,
g,1,8:30,Otters,turnover,Max,
g,1,8:30,Herons,sub,Fay,Eve
g,1,8:10,Herons,miss,Fay,3
g,1,8:08,Herons,rebound,Eve,
g,1,8:05,Herons,made,Ada,2
g,,,Herons,final,,2
g,,,Otters,final,,0
