recorder,site,x_m,y_m,clock_error_ms
r1,Oak Wood,0,0,15
r2,Oak Wood,60,0,15
r3,Streamside,0,60,15
r4,Streamside,60,60,40
