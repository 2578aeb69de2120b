game,period,clock,team,event,player,detail
g,1,10:00,Herons,lineup,,Ada;Bea;Cam;Dee;Eve
g,1,10:00,Otters,lineup,,Max;Ned;Oli;Pat;Quin
g,1,0:00,Herons,sub,?,Eve
g,2,10:00,Otters,lineup,,Max;Ned;Oli;Pat;Quin
g,2,10:00,Herons,lineup,,Ada;Bea;Cam;Dee;Fay
g,2,9:40,Herons,made,Fay,2
g,,,Herons,final,,2
g,,,Otters,final,,0
