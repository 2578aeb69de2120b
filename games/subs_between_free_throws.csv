game,period,clock,team,event,player,detail
g,1,2:00,Herons,lineup,,Ada;Bea;Cam;Dee;Eve
g,1,2:00,Otters,lineup,,Max;Ned;Oli;Pat;Quin
g,1,1:45,Otters,made,Max,3
g,1,1:30,Otters,foul,Quin,personal
g,1,1:30,Herons,ft_made,Bea,1/2
g,1,1:30,Otters,sub,Rob,Quin
g,1,1:30,Herons,sub,Fay,Eve
g,1,1:30,Herons,ft_made,Bea,2/2
g,1,1:10,Otters,turnover,Rob,
g,1,0:50,Herons,miss,Fay,2
g,1,0:48,Herons,rebound,Ada,
g,1,0:40,Herons,made,Ada,3
g,1,0:20,Otters,made,Ned,2
g,,,Herons,final,,5
g,,,Otters,final,,5
