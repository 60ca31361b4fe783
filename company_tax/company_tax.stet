// Bridges an Indonesian company's accounting profit to the income tax that it owes.

pub module

import ./money

pub type Rupiah = money.Rupiah
