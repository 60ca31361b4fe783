name,from_year,credit,lowers_instalment,basis
pph_22,2009,refundable,yes,Art. 22
pph_23,2009,refundable,yes,Art. 23
pph_23_irregular,2009,refundable,no,Art. 23
pph_24,2009,non_refundable,yes,Art. 24
pph_25,2009,refundable,no,Art. 25
pph_final,2009,not_creditable,no,Art. 4(2)
