game,period,clock,team,event,player,detail
g,1,10:00,Herons,lineup,,Ada;Bea;Cam;Dee;Eve
g,1,10:00,Otters,lineup,,Max;Ned;Oli;Pat;Quin
g,1,9:00,Otters,foul,Max,
g,1,9:00,Herons,ft_miss,Ada,1/2
g,1,9:00,Otters,rebound,,
g,1,9:00,Herons,ft_made,Ada,2/2
g,1,8:00,Otters,miss,Max,2
g,1,7:59,Otters,foul,Ned,technical
g,1,7:59,Herons,ft_miss,Bea,1/1 technical
g,1,7:59,Herons,rebound,,
g,1,7:58,Otters,rebound,Oli,
g,1,7:50,Otters,made,Oli,3
g,1,0:01,Herons,miss,Cam,2
g,1,0:00,Otters,rebound,Pat,
g,2,10:00,Herons,lineup,,Ada;Bea;Cam;Dee;Eve
g,2,10:00,Otters,lineup,,Max;Ned;Oli;Pat;Quin
g,2,0:01,Otters,miss,Max,2
g,2,0:00,Herons,rebound,Dee,
g,2,0:00,Herons,made,Dee,3
g,,,Herons,final,,4
g,,,Otters,final,,3
