// Works out the accounting profit, and takes out of it what doesn't count for tax.
import csv
import json { Json }
import time { Year }
import ./adjustment { Adjustment, AdjustmentKind }
import ./irregular_item { IrregularItem }
import ./money { Amount, Percent, Rupiah, TooLarge }
import ./rule_table { NoRule, RuleTable }

// One line of the trial balance. Its category names a row of the accounts table.
pub data Account { name: Text, category: Text, debit: Amount = 0, credit: Amount = 0 }
pub Account is Json

// `replaced` is for book depreciation, and `replaced_disposal` for book gains or losses on
// disposals. Their tax figures come from the asset register.
pub table Treatment | adjustment: AdjustmentKind? | can_be_partial: Bool {
  balance_sheet     | none                        | false
  ordinary          | none                        | false
  disallowed        | :disallowed_expense         | true
  separately_taxed  | :separately_taxed_income    | true
  exempt            | :exempt_income              | true
  replaced          | :book_asset_entry           | false
  replaced_disposal | :book_asset_entry           | false
}

pub data AccountRule {
  treatment: Treatment,
  percent: Percent?,  // How much of the balance is treated this way. Blank means all of it.
  is_turnover: Bool,
  is_irregular: Bool = false,  // It isn't expected again, so next year's instalments leave it out.
  basis: Text,
}
  where percent is none or treatment.can_be_partial, "this treatment can't have a percent",
    not (is_turnover and treatment is :balance_sheet), "the balance sheet isn't turnover",
    not (is_irregular and treatment is :balance_sheet), "the balance sheet can't be irregular"

pub AccountRule is csv.Csv

pub data AccountSummary { profit: Rupiah, turnover: Rupiah, adjustments: List<Adjustment> }

// An account has a result on a disposal, and the register has nothing to replace it with.
pub data MissingDisposal { account: Text }

MissingDisposal is Shown {
  fn text(self) -> Text {
    "account \"{@account}\" has a result on a disposal, but no asset has a disposal this year"
  }
}

data Entry { account: Account, rule: AccountRule }

// Lists an adjustment for each account that needs one, in the accounts' order.
pub fn summarize(accounts: [Account], rules: RuleTable<AccountRule>, year: Year) -> AccountSummary {
  claim (fails NoRule) == not have_rules(accounts, rules, year)
  claim if succeeds { result.profit == profit_of(accounts, rules, year) }
  claim if succeeds { result.turnover == turnover_of(accounts, rules, year) }
  claim if succeeds { result.adjustments == adjustments_of(accounts, rules, year) }
  claim if succeeds { result.adjustments.all(line => line.is_for_an_account()) }
  claim if gross(accounts) <= money.safe_total { never fails TooLarge }
  claim if succeeds { -gross(accounts) <= result.profit <= gross(accounts) }
  claim if succeeds {
    -gross(accounts) <= result.adjustments.sum(line => line.amount) <= gross(accounts)
  }

  claim if succeeds {
    -gross(accounts)
      <= result.profit + result.adjustments.sum(line => line.amount)
      <= gross(accounts)
  }

  entries = accounts.map(account => Entry { account, rule: rules.in_force(account.category, year) })
  proof flat_map_same(
    entries,
    entry => reversal_of(entry.account, entry.rule),
    accounts,
    account => reversal_of(account, rules.find(account.category, year)),
  )
  proof totals_are_within_gross(entries, accounts)
  proof adjustments_are_within_gross(accounts, rules, year)
  AccountSummary {
    profit: money.total(entries, entry => entry.profit()),
    turnover: money.total(entries, entry => entry.turnover()),
    adjustments: entries.flat_map(entry => entry.adjustments()),
  }
}

// For a year with no disposal. Entries that cancel out, such as one and its correction, are
// allowed.
pub fn check_no_disposal_result(accounts: [Account], rules: RuleTable<AccountRule>, year: Year)
    fails MissingDisposal {
  claim succeeds == (disposal_result_of(accounts, rules, year) == 0)

  // This is wider than a Rupiah, since other accounts may be what keeps the profit in range.
  var sen: i128 = 0, first_name: Str? = none
  for at, account in accounts {
    invariant sen == disposal_result_of(accounts[..at], rules, year).units
    invariant sen == 0 or first_name is not none

    balance = account.credit - account.debit
    if balance != 0 and rules.find(account.category, year)?.treatment == :replaced_disposal {
      sen += balance.units
      if first_name is none { first_name = account.name }
    }
  }

  if sen != 0 { fail MissingDisposal { account: first_name else never } }
}

// Lists what each irregular account leaves in the fiscal profit, after its adjustment.
pub fn irregular_items(
  accounts: [Account],
  rules: RuleTable<AccountRule>,
  year: Year,
) -> List<IrregularItem> {
  claim succeeds == have_rules(accounts, rules, year)
  claim if succeeds { result == irregular_items_of(accounts, rules, year) }
  claim if succeeds {
    -gross(accounts) <= result.sum(item => item.amount) <= gross(accounts)
  }

  var items = List<IrregularItem>()
  for at, account in accounts {
    invariant items == irregular_items_of(accounts[..at], rules, year)
    invariant -gross(accounts[..at]) <= items.sum(item => item.amount) <= gross(accounts[..at])

    rule = rules.in_force(account.category, year)
    if not rule.is_irregular { continue }

    adjusted_by = Entry { account, rule }.adjustments().first()?.amount else 0
    items += irregular_item.unless_zero(account.name, account.credit - account.debit + adjusted_by)
  }

  items
}

pub fn regular_turnover(accounts: [Account], rules: RuleTable<AccountRule>, year: Year) -> Rupiah {
  claim if succeeds { result == regular_turnover_of(accounts, rules, year) }
  claim if gross(accounts) <= money.safe_total { succeeds }

  proof regular_turnover_is_within_gross(accounts, rules, year)
  money.total(accounts, account => {
    counts = rules.find(account.category, year) is some(rule)
      and rule.is_turnover
      and not rule.is_irregular
    if counts { account.credit - account.debit } else { 0 }
  })
}

pub spec fn gross(accounts: [Account]) -> Rupiah {
  accounts.sum(account => account.debit + account.credit)
}

pub spec fn have_rules(accounts: [Account], rules: RuleTable<AccountRule>, year: Year) -> Bool {
  accounts.all(account => rules.find(account.category, year) is not none)
}

// The credits less the debits of every account that isn't on the balance sheet.
pub spec fn profit_of(accounts: [Account], rules: RuleTable<AccountRule>, year: Year) -> Rupiah {
  accounts.sum(account => {
    counts = rules.find(account.category, year) is some(rule) and rule.treatment != :balance_sheet
    if counts { account.credit - account.debit } else { 0 }
  })
}

pub spec fn turnover_of(accounts: [Account], rules: RuleTable<AccountRule>, year: Year) -> Rupiah {
  accounts.sum(account => {
    counts = rules.find(account.category, year) is some(rule) and rule.is_turnover
    if counts { account.credit - account.debit } else { 0 }
  })
}

pub spec fn regular_turnover_of(
  accounts: [Account],
  rules: RuleTable<AccountRule>,
  year: Year,
) -> Rupiah {
  accounts.sum(account => {
    rule = rules.find(account.category, year)
    counts = rule?.is_turnover == true and rule?.is_irregular == false
    if counts { account.credit - account.debit } else { 0 }
  })
}

// Each irregular account's credit less debit, plus its adjustment, unless that's zero.
pub spec fn irregular_items_of(
  accounts: [Account],
  rules: RuleTable<AccountRule>,
  year: Year,
) -> [IrregularItem] {
  accounts.flat_map(account => irregular_item_of(account, rules.find(account.category, year)))
}

spec fn irregular_item_of(account: Account, found: AccountRule?) -> [IrregularItem] {
  amount = account.credit - account.debit + reversal_of(account, found).sum(line => line.amount)
  if found?.is_irregular != true or amount == 0 { return [] }
  [IrregularItem { subject: account.name, amount }]
}

// The net book gain that's taken out of the profit, for the register's disposals to replace.
pub spec fn disposal_result_of(
  accounts: [Account],
  rules: RuleTable<AccountRule>,
  year: Year,
) -> Rupiah {
  accounts.sum(account => {
    counts =
      rules.find(account.category, year) is some(rule) and rule.treatment == :replaced_disposal
    if counts { account.credit - account.debit } else { 0 }
  })
}

pub spec fn adjustments_of(
  accounts: [Account],
  rules: RuleTable<AccountRule>,
  year: Year,
) -> [Adjustment] {
  accounts.flat_map(account => reversal_of(account, rules.find(account.category, year)))
}

// One line that takes the rule's share of the account out of the profit, unless there's no share.
spec fn reversal_of(account: Account, found: AccountRule?) -> [Adjustment] {
  rule = found else return []
  kind: AdjustmentKind = match rule.treatment {
    :balance_sheet | :ordinary => return []
    :disallowed => :disallowed_expense
    :separately_taxed => :separately_taxed_income
    :exempt => :exempt_income
    :replaced | :replaced_disposal => :book_asset_entry
  }

  amount = money.exact_percent(account.debit - account.credit, rule.percent else 100)
  if amount == 0 { return [] }
  [Adjustment { kind, subject: account.name, basis: rule.basis, amount }]
}

fn Entry.profit(self) -> Rupiah {
  if @rule.treatment is :balance_sheet { 0 } else { @account.credit - @account.debit }
}

fn Entry.turnover(self) -> Rupiah {
  if @rule.is_turnover { @profit() } else { 0 }
}

// Reversing the balance adds an expense back and takes income out. It's also right for an account
// that ends the year on its unusual side, such as a provision that was released.
fn Entry.adjustments(self) -> List<Adjustment> {
  claim result == reversal_of(@account, @rule)

  kind = @rule.treatment.adjustment else return []
  amount = money.percent_of(@account.debit - @account.credit, @rule.percent else 100)
  adjustment.unless_zero(kind, amount, @account.name, @rule.basis)
}

proof fn totals_are_within_gross(entries: [Entry], accounts: [Account]) {
  require entries.size == accounts.size
  require every at in 0..entries.size { entries[at].account == accounts[at] }
  claim -gross(accounts) <= entries.sum(entry => entry.profit()) <= gross(accounts)
  claim -gross(accounts) <= entries.sum(entry => entry.turnover()) <= gross(accounts)

  if entries.size > 0 {
    totals_are_within_gross(entries[..entries.size - 1], accounts[..accounts.size - 1])
  }
}

proof fn adjustments_are_within_gross(
  accounts: [Account],
  rules: RuleTable<AccountRule>,
  year: Year,
) {
  claim -gross(accounts)
    <= adjustments_of(accounts, rules, year).sum(line => line.amount)
    <= gross(accounts)
  claim -gross(accounts)
    <= profit_of(accounts, rules, year)
      + adjustments_of(accounts, rules, year).sum(line => line.amount)
    <= gross(accounts)

  if accounts.last() is some(last) {
    earlier = accounts[..accounts.size - 1]
    adjustments_are_within_gross(earlier, rules, year)
    lines = reversal_of(last, rules.find(last.category, year))
    prove -gross([last]) <= lines.sum(line => line.amount) <= gross([last])
    prove -gross([last])
      <= profit_of([last], rules, year) + lines.sum(line => line.amount)
      <= gross([last])
    prove adjustments_of(accounts, rules, year) == adjustments_of(earlier, rules, year) + lines
  }
}

proof fn regular_turnover_is_within_gross(
  accounts: [Account],
  rules: RuleTable<AccountRule>,
  year: Year,
) {
  claim -gross(accounts) <= regular_turnover_of(accounts, rules, year) <= gross(accounts)

  if accounts.size > 0 {
    regular_turnover_is_within_gross(accounts[..accounts.size - 1], rules, year)
  }
}
