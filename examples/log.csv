device,t1,t2,t3,t4
pump,1001.990000,1000.000000,1000.001000,1002.011000
fan,1009.995000,1010.000000,1010.001000,1010.006000
pump,2002.040000,2000.000000,2000.001000,2002.061000
fan,2009.985000,2010.000000,2010.001000,2009.996000
pump,2998.100000,3000.000000,3000.001000,3002.111000
fan,3014.975000,3010.000000,3010.001000,3014.986000
pump,4002.140000,4000.000000,4000.001000,4002.161000
fan,4014.965000,4010.000000,4010.001000,4014.976000
