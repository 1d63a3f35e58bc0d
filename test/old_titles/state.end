
2083875358 10478 23 2 4266
