// Works out the accounting profit, and takes out of it what doesn't count for tax.
import csv
import json { Json }
import time { Year }
import ./adjustment { Adjustment, AdjustmentKind }
import ./money { Amount, Percent, Rupiah }
import ./rule_table { RuleTable }

// One line of the trial balance. Its category names a row of the accounts table.
pub data Account { name: Text, category: Text, debit: Amount = 0, credit: Amount = 0 }
pub Account is Json

// `replaced` is for book depreciation and book gains or losses on disposals, whose tax figures come
// from the asset register.
pub table Treatment | adjustment: AdjustmentKind? | can_be_partial: Bool {
  balance_sheet     | none                        | false
  ordinary          | none                        | false
  disallowed        | :disallowed_expense         | true
  separately_taxed  | :separately_taxed_income    | true
  exempt            | :exempt_income              | true
  replaced          | :book_asset_entry           | false
}

pub data AccountRule {
  treatment: Treatment,
  percent: Percent?,  // How much of the balance is treated this way. Blank means all of it.
  is_turnover: Bool,
  basis: Text,
}
  where percent is none or treatment.can_be_partial, "this treatment can't have a percent",
    not (is_turnover and treatment is :balance_sheet), "the balance sheet isn't turnover"

pub AccountRule is csv.Csv

pub data AccountSummary { profit: Rupiah, turnover: Rupiah, adjustments: List<Adjustment> }

data Entry { account: Account, rule: AccountRule }

// Lists an adjustment for each account that needs one, in the accounts' order.
pub fn summarize(accounts: [Account], rules: RuleTable<AccountRule>, year: Year) -> AccountSummary {
  claim if succeeds {
    result.adjustments.all(
      line => line.kind is :disallowed_expense | :separately_taxed_income | :exempt_income
        | :book_asset_entry
    )
  }

  entries = accounts.map(account => Entry { account, rule: rules.in_force(account.category, year) })
  AccountSummary {
    profit: money.total(entries, entry => entry.profit()),
    turnover: money.total(entries, entry => entry.turnover()),
    adjustments: entries.flat_map(entry => entry.adjustments()),
  }
}

fn Entry.profit(self) -> Rupiah {
  if @rule.treatment is :balance_sheet { 0 } else { @account.credit - @account.debit }
}

fn Entry.turnover(self) -> Rupiah {
  if @rule.is_turnover { @profit() } else { 0 }
}

// Reversing the balance adds an expense back and takes income out. It's also right for an account
// that ends the year on its unusual side, such as a provision that was released.
fn Entry.adjustments(self) -> List<Adjustment> {
  kind = @rule.treatment.adjustment else return []
  amount = money.percent_of(@account.debit - @account.credit, @rule.percent else 100)
  adjustment.unless_zero(kind, amount, @account.name, @rule.basis)
}
