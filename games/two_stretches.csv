game,period,clock,team,event,player,detail
g,1,2:00,Herons,lineup,,Ada;Bea;Cam;Dee;Eve
g,1,2:00,Otters,lineup,,Max;Ned;Oli;Pat;Quin
g,1,1:50,Herons,made,Ada,2
g,1,1:40,Otters,turnover,Max,
g,1,1:40,Otters,sub,?,Quin
g,1,1:25,Herons,made,Bea,3
g,1,1:15,Otters,made,Ned,2
g,1,1:15,Otters,lineup,,Max;Ned;Oli;Pat;Rob
g,1,1:00,Herons,ft_miss,Cam,1/2
g,1,1:00,Herons,ft_made,Cam,2/2
g,1,0:50,Otters,made,Rob,3
g,1,0:40,Herons,turnover,Dee,
g,1,0:30,Otters,turnover,Oli,
g,1,0:20,Herons,made,Fay,2
g,,,Herons,final,,8
g,,,Otters,final,,5
