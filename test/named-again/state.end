
3679341552 3209 13 2 1916
