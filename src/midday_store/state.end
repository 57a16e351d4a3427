
1340255983 18165 33 2 5186
