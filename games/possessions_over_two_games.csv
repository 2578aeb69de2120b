game,period,clock,team,event,player,detail
g,1,4:00,Herons,lineup,,Ada;Bea;Cam;Dee;Eve
g,1,4:00,Otters,lineup,,Max;Ned;Oli;Pat;Quin
g,1,3:40,Herons,made,Ada,2
g,1,3:20,Otters,made,Max,2
g,1,3:00,Herons,sub,Fay,Eve
g,1,2:40,Herons,made,Fay,3
g,1,2:20,Otters,turnover,Ned,
g,,,Herons,final,,5
g,,,Otters,final,,2
h,1,1:00,Wrens,lineup,,Ada;Bea;Cam;Dee;Eve
h,1,1:00,Herons,lineup,,Eve;Dee;Cam;Bea;Ada
h,1,0:45,Wrens,made,Ada,3
h,1,0:30,Herons,made,Cam,2
h,,,Wrens,final,,3
h,,,Herons,final,,2
