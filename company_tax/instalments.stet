// Works out next year's monthly instalments (Article 25 of the Income Tax Law).
import json { Json }
import time { YearMonth }
import ./accounts
import ./assessment { Assessment, Books }
import ./assets
import ./irregular_item { IrregularItem }
import ./losses
import ./money { Amount, Rupiah, TooLarge }
import ./prepayments
import ./rates { RateRule }
import ./rules as rule_set { Rules }

pub data Instalments {
  irregular: List<IrregularItem>,  // The accounts come first, and then the assets.
  regular_profit: Rupiah,
  losses: Amount,    // As much of the carried losses as was taken off.
  income: Amount,    // What's left, after rounding.
  turnover: Rupiah,  // This year's, without the irregular accounts.
  tax: Amount,       // The projected tax.
  credits: Amount,   // Their whole sum, even if it's more than the tax.
  monthly: Amount,
}

pub Instalments is Json

// A return can't be filed before its year has ended.
pub data FiledTooEarly { earliest: YearMonth }

FiledTooEarly is Shown {
  fn text(self) -> Text {
    "filed can't be before {@earliest}, when the next book year begins"
  }
}

// Adds the instalments, if there are any, to the assessment of these books.
pub fn add_to(edit this_year: Assessment, books: Books, rules: Rules) {
  next_rate = rules.rates.in_force(books.regime, this_year.next_year.year)
  if next_rate.return_month is none { return }

  plan = work_out(this_year, books, rules, next_rate)
  this_year.next_year.last_instalment = plan.monthly
  this_year.instalments = plan
}

fn work_out(this_year: Assessment, books: Books, rules: Rules, next_rate: RateRule) -> Instalments {
  irregular = accounts.irregular_items(books.accounts, rules.accounts, books.year)
    + assets.irregular_items(this_year.assets)
  regular_profit = this_year.fiscal_profit.checked_sub(money.total(irregular, item => item.amount))
    else fail TooLarge {}

  profit = max(regular_profit, 0)
  taken_off = losses.total_up_to(this_year.next_year.losses, profit)
  income = profit - taken_off - next_rate.rounded_off(profit - taken_off)
  turnover = accounts.regular_turnover(books.accounts, rules.accounts, books.year)
  tax = next_rate.charge(income, turnover).tax

  credits =
    prepayments.lowering_instalments(this_year.settlement.credits, rules.prepayments, books.year)
  monthly = whole_twelfth(max(tax - credits, 0))
  Instalments {
    irregular,
    regular_profit,
    losses: taken_off,
    income,
    turnover,
    tax,
    credits,
    monthly,
  }
}

// Rounds down to whole rupiah.
fn whole_twelfth(amount: Amount) -> Amount { amount.div(12, :down).round(0, :down) else never }
