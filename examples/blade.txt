create blade
row  0  0  0  9  8  7  6  5  4  3  3  3  3  3  3  3  3  3  0  0  0  0  0  0  0  0  0  0  0  0
row 12 11 10  9  8  7  6  5  4  3  3  3  3  3  3  3  3  3  3  3  3  3  3  3  3  3  0  0  0  0
row 12 11 10  9  8  7  6  5  4  3  3  3  3  3  3  3  3  3  3  3  3  3  3  3  3  3  3  3  0  0
row 17 16 15 14 13 12 11 10  9  8  8  8  8  8  8  8  8  8  8  8  8  8  8  8  3  3  3  3  3  3
row 12 11 10  9  8  7  6  5  4  3  3  3  3  3  3  3  3  3  3  3  3  3  3  3  3  3  3  3  0  0
row 12 11 10  9  8  7  6  5  4  3  3  3  3  3  3  3  3  3  3  3  3  0  0  0  0  0  0  0  0  0
row  0  0  0  9  8  7  6  5  4  3  3  3  3  0  0  0  0  0  0  0  0  0  0  0  0  0  0  0  0  0
inlet root 0 3
inlet mid 10 3
inlet outer 20 3
vent tip 29 3
sensor edge 7 6
end
