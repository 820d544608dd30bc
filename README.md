# allbut
A Stet package that computes a combined result with each item, group or neighborhood left out in
turn, without subtraction and without starting over each time.
