course,title,edition,also_accepts
Algebra I,Algebra,3rd,2nd
Honors Algebra,Algebra,3rd,
Biology,Biology,5th,
AP Biology,Biology,5th,
World History,World History,2nd,1st
