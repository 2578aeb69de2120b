game,period,clock,team,event,player,detail
g,1,10:00,Herons,lineup,,Ada;Bea;Cam;Dee;Eve
g,1,10:00,Otters,lineup,,Max;Ned;Oli;Pat;Quin
g,1,9:00,Herons,miss,Ada,2
g,1,8:58,Herons,rebound,,
g,1,8:50,Herons,made,Bea,2
g,1,8:30,Otters,miss,Max,3
g,1,8:29,Herons,foul,Cam,technical
g,1,8:29,Otters,ft_made,Ned,1/1 technical
g,1,8:28,Otters,rebound,Oli,
g,1,8:20,Otters,made,Oli,2
g,1,8:00,Herons,miss,Ada,3
g,1,7:59,Herons,sub,Fay,Eve
g,1,7:58,Herons,rebound,Fay,
g,1,7:55,Herons,sub,Eve,Fay
g,1,7:50,Herons,made,Eve,2
g,1,0:05,Otters,miss,Pat,2
g,1,0:03.5,Herons,rebound,Dee,
g,,,Herons,final,,4
g,,,Otters,final,,3
