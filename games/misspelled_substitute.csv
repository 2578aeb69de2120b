game,period,clock,team,event,player,detail
g,1,10:00,Herons,lineup,,Ada;Bea;Cam;Dee;Eve
g,1,10:00,Otters,lineup,,Max;Ned;Oli;Pat;Quin
g,1,9:00,Herons,sub,Fey,Eve
g,1,8:40,Herons,made,Ada,2
g,1,8:20,Otters,turnover,Max,
g,1,8:00,Herons,made,Fay,3
g,,,Herons,final,,5
g,,,Otters,final,,0
