
2729738978 28529 45 2 5940
