term,starts,ends
Fall 2027,2027-09-01,2027-12-17
Spring 2028,2028-01-10,2028-05-26
