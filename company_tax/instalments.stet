// Works out next year's monthly instalments (Article 25 of the Income Tax Law).
import json { Json }
import time { Month, YearMonth }
import ./accounts
import ./assessment { Books }
import ./assets { AssetYear }
import ./irregular_item { IrregularItem }
import ./losses { Loss }
import ./money { Amount, Rupiah, TooLarge }
import ./prepayments { Credit }
import ./rates { RateRule }
import ./rules as rule_set { Rules }

pub data Instalments {
  irregular: List<IrregularItem>,  // The accounts come first, and then the assets.
  regular_profit: Rupiah,
  losses: Amount,    // As much of the carried losses as was taken off.
  income: Amount,    // What's left, after rounding.
  turnover: Rupiah,  // This year's, without the irregular accounts.
  tax: Amount,       // The projected tax.
  credits: Amount,   // Their whole sum, even if it's more than the tax.
  monthly: Amount,
  months: List<Instalment>,  // The twelve of the next book year.
}

pub Instalments is Json

// The amount is none if it isn't known.
pub data Instalment { month: YearMonth, amount: Amount? }
pub Instalment is Json { writes_null = true }

pub table NoInstalments | message: Str {
  no_return_month       | "the regime's row for next year has no return_month"
  past_last_month       | "the next book year ends after 9999"
}

// A return can't be filed before its year has ended.
pub data FiledTooEarly { earliest: YearMonth }

FiledTooEarly is Shown {
  fn text(self) -> Text {
    "filed can't be before {@earliest}, when the next book year begins"
  }
}

// The results of this year that next year's instalments depend on.
pub data ThisYear {
  fiscal_profit: Rupiah,
  assets: [AssetYear],
  carried_losses: [Loss],
  credits: [Credit],
}

// Returns the instalments for the book year that begins with `start`, or else the reason that there
// are none. It returns neither if the tables have no columns for instalments.
pub fn work_out(
  this_year: ThisYear,
  books: Books,
  rules: Rules,
  start: YearMonth,
) -> (Instalments?, NoInstalments?) {
  require books.year < 9999

  claim if rules.rates.find(books.regime, books.year + 1) is not none
      and accounts.have_rules(books.accounts, rules.accounts, books.year) {
    succeeds or fails TooLarge
  }

  claim if is_small_enough(this_year, books) { never fails TooLarge }
  claim if succeeds { follow_the_rules(result.0, this_year, books, rules, start) }

  if not rules.has_instalment_columns { return (none, none) }
  next_rate = rules.rates.in_force(books.regime, books.year + 1)
  return_month = next_rate.return_month else return (none, :no_return_month)
  last = start.plus_months(11) else return (none, :past_last_month)

  irregular = accounts.irregular_items(books.accounts, rules.accounts, books.year)
    + assets.irregular_items(this_year.assets)
  regular_profit = this_year.fiscal_profit.checked_sub(money.total(irregular, item => item.amount))
    else fail TooLarge {}

  // Like a fiscal loss, a regular one has to fit as a positive amount.
  if Rupiah(0).checked_sub(regular_profit) is none { fail TooLarge {} }

  profit = max(regular_profit, 0)
  taken_off = losses.total_up_to(this_year.carried_losses, profit)
  income = profit - taken_off - next_rate.rounded_off(profit - taken_off)
  turnover = accounts.regular_turnover(books.accounts, rules.accounts, books.year)
  tax = next_rate.charge(income, turnover).tax

  credits = prepayments.lowering_instalments(this_year.credits, rules.prepayments, books.year)
  monthly = whole_twelfth(max(tax - credits, 0))
  plan = Instalments {
    irregular,
    regular_profit,
    losses: taken_off,
    income,
    turnover,
    tax,
    credits,
    monthly,
    months: schedule(books, start, last, return_month, monthly),
  }

  (plan, none)
}

// The new instalment starts when the return is filed, or when it's due if that's earlier.
fn schedule(
  books: Books,
  start: YearMonth,
  last: YearMonth,
  return_month: Month,
  monthly: Amount,
) -> List<Instalment> {
  require start.months_until(last) == 11
  claim is_the_schedule(result, books, start, return_month, monthly)

  start.through(last).map(month => {
    is_due = start.months_until(month) + 1 >= return_month
    is_filed = books.filed is some(filed) and filed <= month
    Instalment { month, amount: if is_due or is_filed { monthly } else { books.last_instalment } }
  })
}

// Rounds down to whole rupiah.
fn whole_twelfth(amount: Amount) -> Amount { amount.div(12, :down).round(0, :down) else never }

// If next year brings the regular profit and the projected turnover, its tax is the projected tax.
// Its books may have any accounts, assets and prepayments.
// Nothing calls this. It's here for its claim, which is about two assessments.
pub fn projected_tax_comes_true(books: Books, next_books: Books, rules: Rules) -> Bool {
  claim if succeeds { result }

  this_year = books.assess(rules)
  next = next_books.assess(rules)
  plan = this_year.instalments else return true
  is_as_projected = next_books.year == this_year.next_year.year
    and next_books.regime == this_year.next_year.regime
    and next_books.losses == this_year.next_year.losses
    and next.fiscal_profit == plan.regular_profit
    and next.turnover == plan.turnover
  if not is_as_projected { return true }

  proof losses.carried_losses_are_usable(this_year.losses, rules.losses, books.year)
  prove if next.fiscal_profit >= 0 { next.losses.sum(entry => entry.used) == plan.losses } by {
    losses.usable_losses_are_used(
      next.losses, next_books.losses, rules.losses, next_books.year, next.fiscal_profit,
    )
  }

  prove next.losses.sum(entry => entry.used) == plan.losses
  prove next.taxable_income == plan.income by {
    if rules.rates.find(next_books.regime, next_books.year) is some(rule) {
      rates.close_multiples_are_equal(
        next.taxable_income.units, plan.income.units, rule.round_down_to.units,
      )
    }
  }

  next.charge.tax == plan.tax
}

// There are instalments whenever next year's row has a return month, and its months can be written.
pub spec fn follow_the_rules(
  instalments: Instalments?,
  this_year: ThisYear,
  books: Books,
  rules: Rules,
  start: YearMonth,
) -> Bool {
  require books.year < 9999

  found = rules.rates.find(books.regime, books.year + 1)
  are_expected = rules.has_instalment_columns
    and found?.return_month is not none
    and (start.year < 9999 or start.month == 1)
  (instalments is not none) == are_expected
    and (if instalments is some(plan) and found is some(next_rate) {
      follow_the_steps(plan, this_year, books, rules, next_rate)
        and next_rate.return_month is some(return_month)
        and is_the_schedule(plan.months, books, start, return_month, plan.monthly)
    })
}

spec fn follow_the_steps(
  plan: Instalments,
  this_year: ThisYear,
  books: Books,
  rules: Rules,
  next_rate: RateRule,
) -> Bool {
  items = accounts.irregular_items_of(books.accounts, rules.accounts, books.year)
    + assets.irregular_items_of(this_year.assets)
  profit = max(plan.regular_profit, 0)
  plan.irregular == items
    and plan.regular_profit == this_year.fiscal_profit - plan.irregular.sum(item => item.amount)
    and plan.losses == min(this_year.carried_losses.sum(loss => loss.amount), profit)
    and rates.rounds_down_to(next_rate, profit - plan.losses, plan.income)
    and plan.turnover == accounts.regular_turnover_of(books.accounts, rules.accounts, books.year)
    and plan.tax == rates.tax_on(next_rate, plan.income, plan.turnover)
    and plan.credits == prepayments.lowering_total(this_year.credits, rules.prepayments, books.year)
    and 0 <= max(plan.tax - plan.credits, 0) - plan.monthly * 12 < 12
    and plan.monthly.units % 100 == 0
}

// Months are numbered from 0, which is the next book year's first.
spec fn is_the_schedule(
  months: [Instalment],
  books: Books,
  start: YearMonth,
  return_month: Month,
  monthly: Amount,
) -> Bool {
  due = return_month - 1
  first_new = if books.filed is some(filed) { min(start.months_until(filed), due) } else { due }
  months.size == 12 and every at, entry in months {
    start.months_until(entry.month) == at
      and (if at < first_new {
        entry.amount == books.last_instalment
      } else {
        entry.amount == monthly
      })
  }
}

spec fn is_small_enough(this_year: ThisYear, books: Books) -> Bool {
  room = money.safe_total - accounts.gross(books.accounts)
  -money.safe_total <= this_year.fiscal_profit <= money.safe_total
    and -room <= this_year.assets.sum(entry => entry.taxed_gain) <= room
    and prepayments.total_fits(this_year.credits)
}
