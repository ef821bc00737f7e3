
1354260724 38083 57 2 6511
