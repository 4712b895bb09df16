title,edition,copy,due
Algebra,3rd,A-101,2027-06-30
Algebra,3rd,A-102,2027-09-01
Algebra,3rd,A-103,2027-05-28
Biology,5th,B-007,2027-08-20
Biology,5th,B-008,2027-12-17
Biology,5th,B-009,2027-12-17
