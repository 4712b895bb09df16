title,edition,copy
Algebra,2nd,A-014
Biology,5th,B-007
Biology,5th,B-031
