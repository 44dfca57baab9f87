line,item,dept,rate,days:0,fx:4,total
30,Mixer,Sound,850,30,1,0
10,Operator,Camera,770.55,30,1.2734,0
20,Key grip,Grip,620,22,0.8125,0
90,Contingency,Reserve,0,0,1,0
