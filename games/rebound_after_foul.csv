game,period,clock,team,event,player,detail
g,1,10:00,Herons,lineup,,Ada;Bea;Cam;Dee;Eve
g,1,10:00,Otters,lineup,,Max;Ned;Oli;Pat;Quin
g,1,9:00,Herons,miss,Ada,2
g,1,9:00,Otters,foul,Ned,personal
g,1,9:00,Otters,rebound,,
g,1,9:00,Herons,ft_made,Ada,1/2
g,1,9:00,Herons,ft_made,Ada,2/2
g,1,8:30,Herons,sub,Fay,Eve
g,1,8:00,Herons,miss,Fay,2
g,1,8:00,Otters,rebound,Max,
g,1,8:00,Otters,foul,Ned,personal
g,1,8:00,Herons,ft_made,Fay,1/2
g,1,8:00,Herons,ft_made,Fay,2/2
g,,,Herons,final,,4
g,,,Otters,final,,0
h,1,10:00,Herons,lineup,,Ada;Bea;Cam;Dee;Gil
h,1,10:00,Otters,lineup,,Max;Ned;Oli;Pat;Quin
h,1,9:00,Otters,foul,Pat,flagrant
h,1,9:00,Herons,miss,Gil,2
h,1,9:00,Otters,rebound,Oli,
h,1,9:00,Herons,ft_made,Gil,1/2 flagrant
h,1,9:00,Herons,ft_miss,Gil,2/2 flagrant
h,1,8:45,Herons,made,Bea,2
h,,,Herons,final,,3
h,,,Otters,final,,0
