game,period,clock,team,event,player,detail
g,1,10:00,Herons,lineup,,Ada;Ada;Bea;Cam;Dee
g,1,10:00,Otters,lineup,,Max;Ned;Oli;Pat;Quin
g,1,9:00,Herons,sub,Fay,Ada
g,1,8:00,Herons,made,Bea,2
g,,,Herons,final,,2
g,,,Otters,final,,0
