// Puts the steps together, from one year's books to the tax due and next year's balances.
import json { Json }
import time { Month, Year, YearMonth }
import ./accounts { Account }
import ./adjustment { Adjustment }
import ./assets { Asset, AssetYear, BadAsset }
import ./losses { BadLoss, Loss, LossYear }
import ./money { Amount, Rupiah, TooLarge }
import ./prepayments { Prepayment, Settlement }
import ./rates { Charge }
import ./rule_table { NoRule }
import ./rules as rule_set { Rules }

pub data YearOutOfRange {}

YearOutOfRange is Shown {
  fn text(self) -> Text { "the tax year must be from 1 to 9998" }
}

// One company's figures for one tax year.
pub data Books {
  year: Year,
  first_month: Month = 1,  // Of its twelve-month book year.
  regime: Text,            // A row of the rates table.
  // The row of the losses table, if this year ends in a loss.
  new_loss_kind: Text = losses.usual_kind,
  accounts: List<Account>,
  assets: List<Asset> = [],
  losses: List<Loss> = [],
  prepayments: List<Prepayment> = [],
}

pub Books is Json

pub data Assessment {
  year: Year,
  turnover: Rupiah,
  accounting_profit: Rupiah,
  adjustments: List<Adjustment>,
  fiscal_profit: Rupiah,  // The subtotal before losses and rounding. It's negative for a loss.
  taxable_income: Amount,
  charge: Charge,
  settlement: Settlement,
  assets: List<AssetYear>,
  losses: List<LossYear>,  // Oldest first, including this year's if there is one.
  next_year: Books,        // Has the assets and losses that are carried, and no accounts yet.
}

pub Assessment is Json

pub fn Books.assess(self, rules: Rules) -> Assessment
    fails NoRule | BadAsset | BadLoss | TooLarge | YearOutOfRange {
  year = @year
  if not (1 <= year <= 9998) { fail YearOutOfRange {} }
  losses.check_brought_forward(@losses, year)
  rate = rules.rates.in_force(@regime, year)

  summary = accounts.summarize(@accounts, rules.accounts, year)
  asset_years = assets.depreciate_all(@assets, rules.assets, book_year_start(year, @first_month))
  corrections = summary.adjustments + asset_years.flat_map(entry => entry.adjustments())
  fiscal_profit =
    money.total([summary.profit] + corrections.map(line => line.amount), amount => amount)

  profit = max(fiscal_profit, 0)
  new_loss = profit.checked_sub(fiscal_profit) else fail TooLarge {}
  loss_years = losses.relieve(@losses_with(new_loss), rules.losses, year, profit)
  income = profit - money.total(loss_years, entry => entry.used)
  rounded_off = rate.rounded_off(income)
  taxable_income = income - rounded_off

  adjustments = corrections
    + loss_years.flat_map(entry => entry.adjustments())
    + adjustment.unless_zero(:new_loss, new_loss)
    + adjustment.unless_zero(:rounding, -rounded_off)

  charge = rate.charge(taxable_income, summary.turnover)
  Assessment {
    year,
    turnover: summary.turnover,
    accounting_profit: summary.profit,
    adjustments,
    fiscal_profit,
    taxable_income,
    charge,
    settlement: prepayments.settle(charge.tax, @prepayments, rules.prepayments, year),
    assets: asset_years,
    losses: loss_years,
    next_year: Books {
      ..self,
      year: year + 1,
      accounts: [],
      assets: asset_years.filter_map(entry => entry.carried_forward()),
      losses: loss_years.filter_map(entry => entry.carried_forward()),
      prepayments: [],
    },
  }
}

// A book year is named for the calendar year that holds its first six months or its greater part.
fn book_year_start(year: Year, first_month: Month) -> YearMonth {
  require year >= 1

  YearMonth { year: if first_month <= 7 { year } else { year - 1 }, month: first_month }
}

fn Books.losses_with(self, new_loss: Amount) -> List<Loss> {
  if new_loss == 0 { return @losses }
  @losses + [Loss { year: @year, kind: @new_loss_kind, amount: new_loss }]
}
