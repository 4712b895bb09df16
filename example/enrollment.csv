term,course,students
Fall 2027,Algebra I,55
Fall 2027,Honors Algebra,30
Fall 2027,Biology,40
Fall 2027,AP Biology,20
Spring 2028,Algebra I,52
Spring 2028,Honors Algebra,28
Spring 2028,Biology,44
Spring 2028,AP Biology,20
Spring 2028,World History,26
