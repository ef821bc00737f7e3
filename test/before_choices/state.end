
596248840 23986 35 2 6414
