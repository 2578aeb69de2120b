game,period,clock,team,event,player,detail
scrimmage,1,3:00,Herons,lineup,,Ada;Bea;Cam;Dee;Eve
scrimmage,1,3:00,Otters,lineup,,Max;Ned;Oli;Pat;Quin
scrimmage,1,2:44,Herons,miss,Ada,3
scrimmage,1,2:42,Herons,rebound,Eve,
scrimmage,1,2:40,Herons,made,Eve,2
scrimmage,1,2:21,Otters,made,Max,3
scrimmage,1,2:05,Otters,foul,Ned,personal
scrimmage,1,2:05,Herons,ft_made,Bea,1/2
scrimmage,1,2:05,Herons,sub,Fay,Eve
scrimmage,1,2:05,Herons,ft_made,Bea,2/2
scrimmage,1,1:48,Otters,turnover,Oli,
scrimmage,1,1:30,Herons,miss,Fay,2
scrimmage,1,1:28,Otters,rebound,Pat,
scrimmage,1,1:10,Otters,made,Quin,2
scrimmage,1,1:10,Herons,foul,Cam,personal
scrimmage,1,1:10,Otters,ft_made,Quin,1/1
scrimmage,1,0:49,Herons,made,Dee,3
scrimmage,1,0:26,Otters,miss,Ned,2
scrimmage,1,0:23,Herons,rebound,Ada,
scrimmage,1,0:00,Herons,miss,Ada,3
scrimmage,2,3:00,Herons,lineup,,Ada;Bea;Cam;Dee;Eve
scrimmage,2,3:00,Otters,lineup,,Max;Ned;Oli;Pat;?
scrimmage,2,2:40,Otters,made,Pat,2
scrimmage,2,2:19,Herons,made,Cam,2
scrimmage,2,1:58,Otters,turnover,Max,
scrimmage,2,1:58,Otters,sub,Quin,Rob
scrimmage,2,1:37,Herons,turnover,Dee,
scrimmage,2,1:25,Otters,foul,Oli,technical
scrimmage,2,1:25,Herons,ft_made,Ada,1/1 technical
scrimmage,2,1:15,Otters,miss,Max,3
scrimmage,2,1:13,Otters,rebound,,
scrimmage,2,1:02,Otters,made,Ned,2
scrimmage,2,0:41,Herons,miss,Bea,2
scrimmage,2,0:39,Otters,rebound,Quin,
scrimmage,2,0:18,Otters,miss,Oli,2
scrimmage,2,0:16,Herons,rebound,Eve,
scrimmage,2,0:00.4,Herons,made,Ada,2
scrimmage,,,Herons,final,,12
scrimmage,,,Otters,final,,10
