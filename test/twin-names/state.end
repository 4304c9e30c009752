
1866306038 4779 18 2 1914
