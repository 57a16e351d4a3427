
1861137124 14849 26 2 4670
