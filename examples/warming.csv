device,t1,t2,t3,t4
gate,999.999801,1000.000001,1000.000101,1000.000301
gate,2000.017801,2000.000001,2000.000101,2000.018301
gate,3000.035801,3000.000001,3000.000101,3000.036301
gate,4000.057801,4000.000001,4000.000101,4000.058301
gate,5000.079801,5000.000001,5000.000101,5000.080301
