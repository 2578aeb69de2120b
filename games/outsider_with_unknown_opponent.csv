game,period,clock,team,event,player,detail
g,1,9:00,Herons,lineup,,Ada;Bea;Cam;Dee;Eve
g,1,9:00,Otters,lineup,,Max;Ned;Oli;Pat;?
g,1,8:40,Otters,miss,Rob,2
g,1,8:38,Herons,rebound,Fay,
g,1,8:30,Herons,turnover,Gia,
g,1,8:30,Otters,lineup,,Max;Ned;Oli;Pat;Rob
g,1,8:10,Otters,made,Rob,2
g,1,8:00,Herons,lineup,,Ada;Bea;Cam;Fay;Gia
g,1,7:50,Herons,made,Gia,3
g,,,Herons,final,,3
g,,,Otters,final,,2
