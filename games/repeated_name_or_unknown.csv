game,period,clock,team,event,player,detail
g,1,10:00,Herons,lineup,,Ada;Ada;Bea;Cam;Dee
g,1,10:00,Otters,lineup,,Max;Ned;Oli;Pat;Quin
g,1,9:00,Herons,sub,?,Ada
g,1,8:30,Herons,sub,Fay,?
g,1,8:00,Herons,made,Bea,2
g,1,7:00,Herons,lineup,,Bea;Cam;Dee;Eve;Fay
g,1,6:40,Otters,made,Max,3
g,1,6:20,Herons,made,Eve,2
g,,,Herons,final,,4
g,,,Otters,final,,3
h,1,10:00,Herons,lineup,,Ada;Bea;Cam;?;?
h,1,10:00,Otters,lineup,,Max;Ned;Oli;Pat;Quin
h,1,9:00,Herons,sub,Dee,?
h,1,8:00,Herons,sub,Eve,?
h,1,7:40,Herons,made,Ada,3
h,1,7:20,Otters,turnover,Ned,
h,,,Herons,final,,3
h,,,Otters,final,,0
