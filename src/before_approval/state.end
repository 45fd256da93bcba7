
2684516119 18243 35 2 4600
