
2959820551 6402 14 2 4588
