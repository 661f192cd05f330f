# The coverage that each strip needs, in percent.
60 5 20 30 35 30
