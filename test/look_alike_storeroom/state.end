
530248227 16750 27 2 4974
