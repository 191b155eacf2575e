
3272290792 12895 15 2 5876
