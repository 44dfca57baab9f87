line,item,dept,rate,days,allowance,total
1101,Director,Direction,2500,40,0,0
1401,Lead actor,Cast,4000,28,150,0
1402,Supporting actor,Cast,1200,12,150,0
2101,Director of photography,Camera,1400,32,60,0
2102,Camera operator,Camera,770,30,60,0
2103,Focus puller,Camera,545.50,30,60,0
2501,Key grip,Grip,620,30,60,0
2502,Dolly grip,Grip,510,22,60,0
2901,Sound mixer,Sound,850,30,60,0
2902,Boom operator,Sound,480,30,60,0
9001,Contingency,Reserve,0,0,0,0
