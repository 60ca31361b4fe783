// Applies the rate (Article 17 of the Income Tax Law) and the relief for low turnover (Article
// 31E).
import csv
import json { Json }
import time { Month }
import ./money { Amount, Percent, Rupiah }

pub type Step = Rupiah where it > 0

// A company whose turnover is at most `relief_ceiling` gets `relief_percent` off the tax on the
// share of its income that comes from the first `relief_turnover` of its turnover.
pub data RateRule {
  percent: Percent,
  round_down_to: Step,  // Taxable income is a multiple of this.
  relief_percent: Percent,
  relief_turnover: Amount,
  relief_ceiling: Amount,
  // The month of a book year by which last year's return is due. Blank means no instalments.
  return_month: Month? = none,
  basis: Text,
}

pub RateRule is csv.Csv

pub data Charge {
  percent: Percent,
  at_full_rate: Amount,
  relief: Amount,
  tax: Amount,  // The difference, rounded down to whole rupiah.
  basis: Text,
}

pub Charge is Json

// Returns the part of the income that's dropped before the rate is applied.
pub fn RateRule.rounded_off(self, income: Amount) -> Amount {
  claim result <= income
  claim rounds_down_to(self, income, income - result)

  income % @round_down_to
}

pub fn RateRule.charge(self, income: Amount, turnover: Rupiah) -> Charge {
  claim result.tax <= income
  claim if turnover > @relief_ceiling { result.relief == 0 }
  claim is_charged_by_the_rule(result, self, income, turnover)

  at_full_rate = money.percent_of(income, @percent)
  relievable_tax = money.percent_of(@relieved_income(income, turnover), @percent)
  relief = money.percent_of(relievable_tax, @relief_percent)
  tax = (at_full_rate - relief).round(0, :down) else never
  Charge { percent: @percent, at_full_rate, relief, tax, basis: @basis }
}

fn RateRule.relieved_income(self, income: Amount, turnover: Rupiah) -> Amount {
  claim result <= income
  claim result == share_with_relief(self, income, turnover)

  if turnover > @relief_ceiling { return 0 }
  if turnover <= @relief_turnover { return income }
  income.mul_div_decimal(Rupiah(@relief_turnover), turnover, :half_up) else never
}

// `rounded` is the largest multiple of the rule's step that's within the income.
pub spec fn rounds_down_to(rule: RateRule, income: Rupiah, rounded: Rupiah) -> Bool {
  0 <= income - rounded < rule.round_down_to and rounded.units % rule.round_down_to.units == 0
}

pub spec fn is_charged_by_the_rule(
  charge: Charge,
  rule: RateRule,
  income: Rupiah,
  turnover: Rupiah,
) -> Bool {
  charge.percent == rule.percent
    and charge.basis == rule.basis
    and charge.at_full_rate == full_tax_on(rule, income)
    and charge.relief == relief_on(rule, income, turnover)
    and charge.tax == tax_on(rule, income, turnover)
}

// The tax at the full rate less the relief, rounded down to whole rupiah.
pub spec fn tax_on(rule: RateRule, income: Rupiah, turnover: Rupiah) -> Rupiah {
  exact = full_tax_on(rule, income) - relief_on(rule, income, turnover)
  Rupiah.units(exact.units.floor_div(100) * 100)
}

spec fn full_tax_on(rule: RateRule, income: Rupiah) -> Rupiah {
  money.exact_percent(income, rule.percent)
}

spec fn relief_on(rule: RateRule, income: Rupiah, turnover: Rupiah) -> Rupiah {
  relievable_tax = full_tax_on(rule, share_with_relief(rule, income, turnover))
  money.exact_percent(relievable_tax, rule.relief_percent)
}

spec fn share_with_relief(rule: RateRule, income: Rupiah, turnover: Rupiah) -> Rupiah {
  if turnover > rule.relief_ceiling { return 0 }
  if turnover <= 0 { return income }
  money.nearest_sen(income.units * min(turnover, rule.relief_turnover).units, turnover.units)
}

pub proof fn close_multiples_are_equal(a: Int, b: Int, step: Int) {
  require a >= 0, b >= 0, step > 0, a % step == 0, b % step == 0, -step < a - b < step
  claim a == b

  if a / step < b / step { mul_monotonic(a / step + 1, b / step, step) }
  if b / step < a / step { mul_monotonic(b / step + 1, a / step, step) }
}
