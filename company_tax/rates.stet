// Applies the rate (Article 17 of the Income Tax Law) and the relief for low turnover (Article
// 31E).
import csv
import json { Json }
import ./money { Amount, Percent, Rupiah }

pub type Step = Rupiah where it > 0

// A company whose turnover is at most `relief_ceiling` gets `relief_percent` off the tax on the
// share of its income that comes from the first `relief_turnover` of its turnover.
pub data RateRule {
  percent: Percent,
  round_down_to: Step,  // Taxable income is a multiple of this.
  relief_percent: Percent,
  relief_turnover: Amount,
  relief_ceiling: Amount,
  basis: Text,
}

pub RateRule is csv.Csv

pub data Charge {
  percent: Percent,
  at_full_rate: Amount,
  relief: Amount,
  tax: Amount,  // The difference, rounded down to whole rupiah.
  basis: Text,
}

pub Charge is Json

// Returns the part of the income that's dropped before the rate is applied.
pub fn RateRule.rounded_off(self, income: Amount) -> Amount {
  claim result <= income and result < @round_down_to

  income % @round_down_to
}

pub fn RateRule.charge(self, income: Amount, turnover: Rupiah) -> Charge {
  claim result.tax <= income
  claim if turnover > @relief_ceiling { result.relief == 0 }

  at_full_rate = money.percent_of(income, @percent)
  relievable_tax = money.percent_of(@relieved_income(income, turnover), @percent)
  relief = money.percent_of(relievable_tax, @relief_percent)
  tax = (at_full_rate - relief).round(0, :down) else never
  Charge { percent: @percent, at_full_rate, relief, tax, basis: @basis }
}

fn RateRule.relieved_income(self, income: Amount, turnover: Rupiah) -> Amount {
  claim result <= income

  if turnover > @relief_ceiling { return 0 }
  if turnover <= @relief_turnover { return income }
  income.mul_div_decimal(Rupiah(@relief_turnover), turnover, :half_up) else never
}
