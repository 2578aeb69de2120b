game,period,clock,team,event,player,detail
g,1,10:00,Herons,lineup,,Ada;Bea;Cam;Dee;Eve
g,1,10:00,Otters,lineup,,Max;Ned;Oli;Pat;Quin
g,1,0:00.1,Herons,sub,?,Eve
g,2,10:00,Herons,lineup,,Ada;Bea;Cam;Dee;Eve
g,2,0:00,Herons,sub,?,Eve
g,3,10:00,Otters,lineup,,Max;Ned;Oli;Pat;Quin
g,3,9:40,Herons,made,Ada,2
g,3,9:00,Herons,lineup,,Ada;Bea;Cam;Dee;Eve
g,3,0:00,Otters,sub,?,Quin
g,,,Herons,final,,2
g,,,Otters,final,,0
