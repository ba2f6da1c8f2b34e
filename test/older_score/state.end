
1131266634 3172 7 2 2848
