game,period,clock,team,event,player,detail
g,1,9:00,Herons,lineup,,Ada;Bea;Cam;Dee;Eve
g,1,9:00,Otters,lineup,,Max;Ned;Oli;Pat;Quin
g,1,8:40,Otters,foul,Ned,personal
g,1,8:40,Herons,ft_made,Bea,1/2
g,1,8:40,Herons,ft_made,Fay,2/2
g,1,8:20,Otters,made,Max,2
g,2,9:00,Herons,lineup,,Ada;Cam;Dee;Eve;Fay
g,2,8:40,Herons,turnover,Fay,
g,,,Herons,final,,2
g,,,Otters,final,,2
