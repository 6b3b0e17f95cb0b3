
282359676 6113 9 2 3688
