game,period,clock,team,event,player,detail
g,1,10:00,Herons,lineup,,Ada;Bea;Cam;Dee;Eve
g,1,10:00,Otters,lineup,,Max;Ned;Oli;Pat;Quin
g,1,9:00,Otters,foul,Ned,personal
g,1,9:00,Otters,foul,Oli,flagrant
g,1,9:00,Herons,ft_made,Bea,1/2 flagrant
g,1,9:00,Herons,ft_made,Bea,2/2 flagrant
g,1,9:00,Herons,ft_made,Ada,1/2
g,1,9:00,Herons,ft_made,Ada,2/2
g,1,8:50,Herons,made,Ada,2
g,1,8:30,Otters,turnover,Max,
g,1,8:30,Herons,sub,Fay,Eve
g,1,8:20,Otters,foul,Pat,flagrant
g,1,8:20,Herons,ft_made,Fay,1/2 flagrant
g,1,8:20,Herons,ft_made,Fay,2/2 flagrant
g,1,8:10,Otters,foul,Ned,personal
g,1,8:10,Herons,ft_made,Cam,1/2
g,1,8:10,Herons,ft_made,Cam,2/2
g,1,7:40,Herons,made,Cam,2
g,,,Herons,final,,12
g,,,Otters,final,,0
h,1,10:00,Herons,lineup,,Ada;Bea;Cam;Dee;Gil
h,1,10:00,Otters,lineup,,Max;Ned;Oli;Pat;Quin
h,1,0:04,Otters,foul,Oli,flagrant
h,1,0:04,Otters,foul,Ned,personal
h,1,0:04,Herons,ft_made,Gil,1/2 flagrant
h,1,0:04,Herons,ft_made,Gil,2/2 flagrant
h,1,0:04,Herons,ft_made,Ada,1/2
h,1,0:04,Herons,ft_miss,Ada,2/2
h,1,0:02,Otters,rebound,Max,
h,,,Herons,final,,3
h,,,Otters,final,,0
