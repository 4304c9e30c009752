
971516921 2156 7 2 1785
