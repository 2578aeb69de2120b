game,period,clock,team,event,player,detail
g,1,10:00,Herons,lineup,,Ada;Bea;Cam;Dee;Eve
g,1,10:00,Otters,lineup,,Max;Ned;Oli;Pat;Quin
g,1,9:00,Otters,foul,Ned,
g,1,9:00,Herons,ft_made,Bea,1/2
g,1,9:00,Herons,sub,Fay,Eve
g,1,9:00,Herons,ft_made,Bea,2/2
g,1,8:40,Otters,turnover,Max,
g,,,Herons,final,,2
g,,,Otters,final,,0
