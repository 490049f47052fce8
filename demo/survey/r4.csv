species,time_ms,confidence
WREN,15370,0.58
CUCKOO,22000,0.12
WREN,24930,0.64
BLACKBIRD,31010,0.97
