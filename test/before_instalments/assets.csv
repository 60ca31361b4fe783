name,from_year,life_years,straight_line_percent,declining_balance_percent,is_disposal_taxed_separately,basis
group_1,1995,4,25,50,no,Art. 11
group_2,1995,8,12.5,25,no,Art. 11
group_3,1995,16,6.25,12.5,no,Art. 11
group_4,1995,20,5,10,no,Art. 11
permanent_building,1995,20,5,,yes,Art. 11
temporary_building,1995,10,10,,yes,Art. 11
