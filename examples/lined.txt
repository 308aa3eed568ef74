create lined
row  0  0  0  9  8  7  6  5  4  3  3  3  3  3  3  3  3  3  0  0  0  0  0  0  0  0  0  0  0  0
row 12 11 10  9  8  7  6  5  4  3  3  3  3  3  3  3  3  3  3  3  3  3  3  3  3  3  0  0  0  0
row 12 11 10  9  8  7  6  5  4  3  3  3  3  3  3  3  3  3  3  3  3  3  3  3  3  3  3  3  0  0
row 17 16 15 14 13 12 11 10  9  8  8  8  8  8  8  8  8  8  8  8  8  8  8  8  3  3  3  3  3  3
row 12 11 10  9  8  7  6  5  4  3  3  3  3  3  3  3  3  3  3  3  3  3  3  3  3  3  3  3  0  0
row 12 11 10  9  8  7  6  5  4  3  3  3  3  3  3  3  3  3  3  3  3  0  0  0  0  0  0  0  0  0
row  0  0  0  9  8  7  6  5  4  3  3  3  3  0  0  0  0  0  0  0  0  0  0  0  0  0  0  0  0  0
inlet spar 0 3 24 3
vent lead 0 1 2 1 3 0 17 0 18 1 25 1 28 3 29 3
vent trail 0 5 2 5 3 6 12 6 13 5 20 5 21 4 27 4 28 3 29 3
end
