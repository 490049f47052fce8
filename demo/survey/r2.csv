species,time_ms,confidence
ROBIN,12160,0.77
WREN,15205,0.96
ROBIN,19635,0.68
