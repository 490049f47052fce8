species,time_ms,confidence
ROBIN,12175,0.62
WREN,24800,0.88
BLACKBIRD,31090,0.83
