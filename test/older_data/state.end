
3021512655 10152 30 2 6235
