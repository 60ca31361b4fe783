name,from_year,credit,basis
pph_22,2009,refundable,Art. 22
pph_23,2009,refundable,Art. 23
pph_24,2009,non_refundable,Art. 24
pph_25,2009,refundable,Art. 25
pph_final,2009,not_creditable,Art. 4(2)
