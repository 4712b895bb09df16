title,edition,copies
Algebra,2nd,30
Algebra,3rd,60
Biology,4th,40
Biology,5th,50
World History,1st,20
World History,2nd,0
