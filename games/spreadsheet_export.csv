game,period,clock,team,event,player,detail
g,1,10:00,Herons,lineup,,"Roy, Jr.; Bea ;Cam;Dee;Zoë"
g,1,10:00,Otters,lineup,,Max;Ned;Oli;Pat;Quin
g,1,9:40,Herons,made,"Roy, Jr.",3
g,1,9:20, Otters ,made, Max ,2
g,,,Herons,final,,3
g,,,Otters,final,,2
,,,,,,
