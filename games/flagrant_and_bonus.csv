game,period,clock,team,event,player,detail
g,1,2:00,Herons,lineup,,Ada;Bea;Cam;Dee;Eve
g,1,2:00,Otters,lineup,,Max;Ned;Oli;Pat;Quin
g,1,1:45,Herons,foul,Eve,flagrant
g,1,1:45,Herons,sub,Gil,Eve
g,1,1:45,Otters,ft_made,Max,1/2 flagrant
g,1,1:45,Otters,ft_made,Max,2/2 flagrant
g,1,1:30,Otters,made,Ned,3
g,1,1:10,Otters,foul,Pat,personal
g,1,1:10,Herons,made,Fay,2
g,1,1:10,Herons,ft_made,Fay,1/1
g,,,Herons,final,,3
g,,,Otters,final,,5
