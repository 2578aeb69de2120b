game,period,clock,team,event,player,detail
g,1,4:00,Herons,lineup,,Ada;Bea;Cam;Dee;Eve
g,1,4:00,Otters,lineup,,Max;Ned;Oli;Pat;Quin
g,1,3:45,Herons,made,Ada,2
g,1,3:30,Herons,sub,Fay,Eve
g,1,3:20,Otters,made,Max,3
g,,,Herons,final,,2
g,,,Otters,final,,3
