
3719320978 30990 62 2 5466
