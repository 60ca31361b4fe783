name,from_year,treatment,percent,is_turnover,is_irregular,basis
balance_sheet,2009,balance_sheet,,no,no,
revenue,2009,ordinary,,yes,no,Art. 4(1)
other_income,2009,ordinary,,yes,no,Art. 4(1)
irregular_income,2009,ordinary,,yes,yes,Art. 4(1)
deductible_expense,2009,ordinary,,no,no,Art. 6(1)
provisions,2009,disallowed,,no,no,Art. 9(1)c
benefits_in_kind,2009,disallowed,,no,no,Art. 9(1)e
benefits_in_kind,2022,ordinary,,no,no,Art. 6(1)n
employee_phones,2009,disallowed,50,no,no,KEP-220/PJ/2002
employee_phones,2022,ordinary,,no,no,Art. 6(1)n
donations,2009,disallowed,,no,no,Art. 9(1)g
income_tax_expense,2009,disallowed,,no,no,Art. 9(1)h
tax_penalties,2009,disallowed,,no,no,Art. 9(1)k
unlisted_entertainment,2009,disallowed,,no,no,SE-27/PJ.22/1986
cost_of_final_income,2009,disallowed,,no,no,PP 94/2010 Art. 13
deposit_interest,2009,separately_taxed,,yes,no,Art. 4(2)a
building_rent,2009,separately_taxed,,yes,no,Art. 4(2)d
land_sale_result,2009,separately_taxed,,no,no,Art. 4(2)d
exempt_dividends,2009,exempt,,yes,no,Art. 4(3)f
book_depreciation,2009,replaced,,no,no,Art. 11
book_disposal_result,2009,replaced_disposal,,no,no,Art. 11(8)
other_disposal_result,2009,ordinary,,no,yes,Art. 4(1)d
