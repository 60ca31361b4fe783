// Applies the rate (Article 17 of the Income Tax Law) and the relief for low turnover (Article
// 31E).
import csv
import json { Json }
import time { Month }
import ./money { Amount, Percent, Rupiah }

pub type Step = Rupiah where it > 0

// A company whose turnover is at most `relief_ceiling` gets `relief_percent` off the tax on the
// share of its income that comes from the first `relief_turnover` of its turnover.
pub data RateRule {
  percent: Percent,
  round_down_to: Step,  // Taxable income is a multiple of this.
  relief_percent: Percent,
  relief_turnover: Amount,
  relief_ceiling: Amount,
  // The month of a book year by which last year's return is due. Blank means no instalments.
  return_month: Month? = none,
  basis: Text,
}

pub RateRule is csv.Csv

pub data Charge {
  percent: Percent,
  at_full_rate: Amount,
  relief: Amount,
  tax: Amount,  // The difference, rounded down to whole rupiah.
  basis: Text,
}

pub Charge is Json

// Returns the part of the income that's dropped before the rate is applied.
pub fn RateRule.rounded_off(self, income: Amount) -> Amount {
  claim result <= income and result < @round_down_to
  claim (income - result).units % @round_down_to.units == 0

  income % @round_down_to
}

pub fn RateRule.charge(self, income: Amount, turnover: Rupiah) -> Charge {
  claim result.tax <= income
  claim if turnover > @relief_ceiling { result.relief == 0 }
  claim is_charged_by_the_rule(result, self, income, turnover)
  claim result.tax == tax_on(self, income, turnover)

  at_full_rate = money.percent_of(income, @percent)
  relievable_tax = money.percent_of(@relieved_income(income, turnover), @percent)
  relief = money.percent_of(relievable_tax, @relief_percent)
  tax = (at_full_rate - relief).round(0, :down) else never
  Charge { percent: @percent, at_full_rate, relief, tax, basis: @basis }
}

pub spec fn is_charged_by_the_rule(
  charge: Charge,
  rule: RateRule,
  income: Rupiah,
  turnover: Rupiah,
) -> Bool {
  relievable_tax = money.exact_percent(share_with_relief(rule, income, turnover), rule.percent)
  charge.percent == rule.percent
    and charge.basis == rule.basis
    and charge.at_full_rate == money.exact_percent(income, rule.percent)
    and charge.relief == money.exact_percent(relievable_tax, rule.relief_percent)
    and charge.tax.units % 100 == 0
    and 0 <= charge.at_full_rate - charge.relief - charge.tax < 1
}

pub spec fn tax_on(rule: RateRule, income: Rupiah, turnover: Rupiah) -> Rupiah {
  opaque
  relievable_tax = money.exact_percent(share_with_relief(rule, income, turnover), rule.percent)
  exact = money.exact_percent(income, rule.percent)
    - money.exact_percent(relievable_tax, rule.relief_percent)
  Rupiah.units(exact.units / 100 * 100)
}

spec fn share_with_relief(rule: RateRule, income: Rupiah, turnover: Rupiah) -> Rupiah {
  if turnover > rule.relief_ceiling { return 0 }
  if turnover <= 0 { return income }
  money.nearest_sen(income.units * min(turnover, rule.relief_turnover).units, turnover.units)
}

fn RateRule.relieved_income(self, income: Amount, turnover: Rupiah) -> Amount {
  claim result <= income
  claim result == share_with_relief(self, income, turnover)

  if turnover > @relief_ceiling { return 0 }
  if turnover <= @relief_turnover { return income }
  income.mul_div_decimal(Rupiah(@relief_turnover), turnover, :half_up) else never
}

pub proof fn close_multiples_are_equal(a: Int, b: Int, step: Int) {
  require a >= 0, b >= 0, step > 0, a % step == 0, b % step == 0, -step < a - b < step
  claim a == b

  if a / step < b / step { mul_monotonic(a / step + 1, b / step, step) }
  if b / step < a / step { mul_monotonic(b / step + 1, a / step, step) }
}
