
1060481905 13856 22 2 5568
