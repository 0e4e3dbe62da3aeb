
2098226259 7911 11 2 4974
