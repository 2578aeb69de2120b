game,period,clock,team,event,player,detail
g,1,4:00,Herons,lineup,,Ada;Bea;Cam;Dee;Eve
g,1,4:00,Otters,lineup,,Max;Ned;Oli;Pat;Quin
g,1,3:45,Herons,made,Ada,2
g,1,3:30,Otters,made,Max,3
g,1,3:10,Otters,foul,Ned,personal
g,1,3:10,Herons,ft_made,Bea,1/2
g,1,3:10,Herons,ft_made,Bea,2/2
g,1,2:50,Otters,turnover,Oli,
g,1,2:50,Herons,sub,Fay,Eve
g,1,2:30,Herons,miss,Fay,2
g,1,2:28,Herons,rebound,,
g,1,2:15,Otters,foul,Pat,personal
g,1,2:15,Herons,ft_made,Fay,1/2
g,1,2:15,Herons,ft_made,Fay,2/2
g,1,1:50,Otters,made,Quin,2
g,1,1:30.5,Herons,sub,Gil,Dee
g,1,1:20,Herons,made,Gil,3
g,1,0:50,Otters,turnover,Max,
g,,,Herons,final,,9
g,,,Otters,final,,5
