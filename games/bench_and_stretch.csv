game,period,clock,team,event,player,detail
g,1,4:00,Herons,lineup,,Ada;Bea;Cam;Dee;Eve
g,1,4:00,Otters,lineup,,Max;Ned;Oli;Pat;Quin
g,1,3:45,Herons,made,Ada,2
g,1,3:30,Otters,made,Max,2
g,1,3:10,Herons,turnover,Cam,
g,1,2:50,Otters,turnover,Oli,
g,1,2:50,Herons,sub,Fay,Eve
g,1,2:30,Otters,foul,Pat,personal
g,1,2:30,Herons,ft_made,Bea,1/2
g,1,2:30,Herons,sub,Gil,Dee
g,1,2:30,Herons,ft_made,Bea,2/2
g,1,2:10,Otters,made,Ned,3
g,2,4:00,Herons,lineup,,Ada;Bea;Cam;Dee;Eve
g,2,4:00,Otters,lineup,,Max;Ned;Oli;Pat;?
g,2,3:40,Herons,made,Dee,3
g,2,3:20,Otters,made,Pat,2
g,,,Herons,final,,7
g,,,Otters,final,,7
