game,period,clock,team,event,player,detail
g,1,10:00,Herons,lineup,,Ada;Bea;Cam;Dee;Eve
g,1,10:00,Otters,lineup,,Max;Ned;Oli;Pat;Quin
g,1,9:00,Herons,made,Ada,3
g,1,9:00,Otters,sub,?,Quin
g,1,9:00,Otters,foul,Ned,personal
g,1,9:00,Herons,ft_miss,Ada,1/1
g,1,8:58,Otters,rebound,Max,
g,1,8:40,Otters,made,Max,2
g,,,Herons,final,,3
g,,,Otters,final,,2
h,1,10:00,Herons,lineup,,Ada;Bea;Cam;Dee;Eve
h,1,10:00,Otters,lineup,,Max;Ned;Oli;Pat;Quin
h,1,9:00,Herons,sub,Fay,Eve
h,1,8:00,Herons,made,Fay,2
h,1,8:00,Otters,foul,Nedd,personal
h,1,8:00,Herons,ft_miss,Fay,1/1
h,1,7:58,Herons,rebound,Bea,
h,1,7:55,Herons,made,Bea,2
h,,,Herons,final,,4
h,,,Otters,final,,0
