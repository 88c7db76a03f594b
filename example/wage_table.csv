step,rate,work_hours,class_hours,months
1,20.00,0,0,0
2,22.00,40,6,1
3,25.00,80,12,4
