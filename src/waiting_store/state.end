
470449152 45338 69 2 5327
