
1218804170 23684 36 2 5854
