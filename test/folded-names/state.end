
4102048490 2661 10 2 1669
