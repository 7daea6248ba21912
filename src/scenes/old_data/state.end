
4207173343 16799 27 2 11545
