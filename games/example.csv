game,period,clock,team,event,player,detail
demo,1,1:00,Herons,lineup,,Ada;Bea;Cam;Dee;Eve
demo,1,1:00,Otters,lineup,,Max;Ned;Oli;Pat;Quin
demo,1,0:45,Otters,foul,Ned,personal
demo,1,0:45,Herons,ft_made,Bea,1/2
demo,1,0:45,Herons,sub,Fay,Eve
demo,1,0:45,Herons,ft_made,Bea,2/2
demo,1,0:25,Otters,made,Max,3
demo,1,0:05,Herons,made,Fay,3
demo,,,Herons,final,,5
demo,,,Otters,final,,3
