Tax year 2024, in rupiah

Accounting profit                                  3,709,999,249.50
  Separately taxed income: Deposit interest         -100,000,000.00  Art. 4(2)a
  Disallowed expense: Donations                       45,000,750.50  Art. 9(1)g
  Book figure replaced: Depreciation                 250,000,000.00  Art. 11
  Book figure replaced: Gain on van                   -5,000,000.00  Art. 11(8)
  Tax depreciation: Warehouse                       -100,000,000.00  Art. 11
  Tax depreciation: Press                           -187,500,000.19  Art. 11
  Tax depreciation: Van                              -15,000,000.00  Art. 11
  Tax gain or loss on disposal: Van                  -10,000,000.00  Art. 11
Fiscal profit                                      3,587,499,999.81
  Earlier loss used: 2020                           -577,000,000.00  Art. 6(2)
  Rounding down                                             -999.81
Taxable income                                     3,010,499,000.00

Tax at 22%                                           662,309,780.00  Art. 17(1)b and 31E
  Relief on turnover of 30,000,000,000.00            -52,984,782.40
  Rounding down                                               -0.60
Tax for the year                                     609,324,997.00
  Prepaid: pph_23                                    -40,000,000.00  Art. 23
  Prepaid: pph_25                                   -480,000,000.00  Art. 25
  Prepaid: pph_final (20,000,000.00 not credited)              0.00  Art. 4(2)
Tax due                                               89,324,997.00

Asset                          Cost   Earlier years       This year    Tax value left
Warehouse          2,000,000,000.00  400,000,000.00  100,000,000.00  1,500,000,000.00
Press              1,000,000,001.00            0.00  187,500,000.19    812,500,000.81
Van (disposed of)    240,000,000.00   90,000,000.00   15,000,000.00    135,000,000.00

Loss                                         Amount            Used         Expired  Carried
2018, standard, usable through 2023  200,000,000.00            0.00  200,000,000.00     0.00
2020, standard, usable through 2025  577,000,000.00  577,000,000.00            0.00     0.00

Instalments for tax year 2025

This year's fiscal profit                        3,587,499,999.81
  Irregular loss left out: Van                      10,000,000.00
Regular profit                                   3,597,499,999.81
  Rounding down                                           -999.81
Projected income                                 3,597,499,000.00

Projected tax, on turnover of 30,000,000,000.00    728,133,797.00
  This year's credits that lower the instalment    -40,000,000.00
  Rounding down                                             -1.00
Twelve instalments                                 688,133,796.00
New instalment                                      57,344,483.00

Month       Instalment
2025-01  40,000,000.00
2025-02  40,000,000.00
2025-03  40,000,000.00
2025-04  57,344,483.00
2025-05  57,344,483.00
2025-06  57,344,483.00
2025-07  57,344,483.00
2025-08  57,344,483.00
2025-09  57,344,483.00
2025-10  57,344,483.00
2025-11  57,344,483.00
2025-12  57,344,483.00
