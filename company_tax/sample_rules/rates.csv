name,from_year,percent,round_down_to,relief_percent,relief_turnover,relief_ceiling,return_month,basis
resident,2009,28,1000,50,4800000000,50000000000,4,Art. 17(1)b and 31E
resident,2010,25,1000,50,4800000000,50000000000,4,Art. 17(2a) and 31E
resident,2020,22,1000,50,4800000000,50000000000,4,Art. 17(1)b and 31E
listed,2020,19,1000,0,0,0,,Art. 17(2b)
permanent_establishment,2020,22,1000,0,0,0,4,Art. 17(1)b
