
361882518 10171 11 2 5615
