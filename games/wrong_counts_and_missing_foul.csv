game,period,clock,team,event,player,detail
g,1,10:00,Herons,lineup,,Ada;Bea;Cam;Dee;Eve
g,1,9:40,Herons,made,Ada,3
g,1,9:30,Otters,lineup,,Max;Ned;Oli;Pat
g,1,9:00,Otters,lineup,,Max;Ned;Oli;Pat;Quin;Rob
g,1,8:00,Otters,lineup,,Max;Ned;Oli;Pat;Quin
g,1,7:00,Otters,ft_made,Max,1/1
g,1,0:01,Herons,miss,Bea,2
g,1,0:00,Herons,rebound,Cam,
g,,,Herons,final,,3
g,,,Otters,final,,1
