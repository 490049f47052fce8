species,time_ms,confidence
ROBIN,12040,0.94
WREN,15310,0.71
ROBIN,19520,0.91
BLACKBIRD,31200,0.42
