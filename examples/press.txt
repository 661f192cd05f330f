# A row for each strip, and a column for each key. Keys 4 and 5 smear into each other.
0.70  0.20  0.02  0      0      0
0.20  0.60  0.18  0.02   0.02   0
0.02  0.18  0.60  0.10   0.10   0
0     0.02  0.18  0.39   0.388  0.02
0     0     0.02  0.388  0.39   0.20
0     0     0     0.10   0.10   0.70
