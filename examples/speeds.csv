distance_mm,speed_mm_s
300,100
700,250
1200,600
1900,1000
2800,1600
