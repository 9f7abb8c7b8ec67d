
1326733918 6481 11 2 4044
