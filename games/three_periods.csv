game,period,clock,team,event,player,detail
g,1,2:00,Herons,lineup,,Ada;Bea;Cam;Dee;Eve
g,1,2:00,Otters,lineup,,Max;Ned;Oli;Pat;Quin
g,1,1:40,Herons,miss,Ada,2
g,1,1:38,Herons,rebound,,
g,1,1:38,Otters,sub,Rob,Quin
g,1,1:38,Otters,sub,Sam,Pat
g,1,1:30,Herons,made,Bea,2
g,1,1:10,Otters,made,Sam,3
g,1,0:03.5,Herons,turnover,Eve,
g,1,0:03.5,Herons,sub,Fay,Eve
g,2,1:00,Herons,sub,Gil,Fay
g,2,1:00,Herons,foul,Coach,technical
g,2,1:00,Herons,sub,Eve,Gil
g,2,1:00,Otters,ft_made,Max,1/1 technical
g,2,0:40,Otters,turnover,Ned,
g,3,0:45,Herons,made,Cam,3
g,,,Herons,final,,5
g,,,Otters,final,,4
