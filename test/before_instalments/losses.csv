name,from_year,carry_years,basis
standard,1995,5,Art. 6(2)
extended,1995,10,Art. 31A(1)c
