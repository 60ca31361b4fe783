// The five tables that a tax specialist supplies.
import ./accounts { AccountRule }
import ./assets { AssetRule }
import ./losses { LossRule }
import ./prepayments { PrepaymentRule }
import ./rates { RateRule }
import ./rule_table { BadTable, RuleTable }

pub type Rules {
  internal accounts: RuleTable<AccountRule>,
  internal assets: RuleTable<AssetRule>,
  internal losses: RuleTable<LossRule>,
  internal rates: RuleTable<RateRule>,
  internal prepayments: RuleTable<PrepaymentRule>,
}

// Reads each table from CSV. `csv_of` is given a table's title, such as "rates", and returns its
// text.
pub fn Rules.read<E>(csv_of: fn(Str) -> Text fails E) -> Rules fails E | BadTable {
  rules = Rules {
    accounts: RuleTable<AccountRule>.read("accounts", csv_of("accounts")),
    assets: RuleTable<AssetRule>.read("assets", csv_of("assets")),
    losses: RuleTable<LossRule>.read("losses", csv_of("losses")),
    rates: RuleTable<RateRule>.read("rates", csv_of("rates")),
    prepayments: RuleTable<PrepaymentRule>.read("prepayments", csv_of("prepayments")),
  }

  // With only some of these columns, the rest would have to be guessed.
  if rules.has_instalment_columns() {
    rules.accounts.check_every_column()
    rules.rates.check_every_column()
    rules.prepayments.check_every_column()
  }

  rules
}

internal fn Rules.has_instalment_columns(self) -> Bool {
  @accounts.has_every_column() or @rates.has_every_column() or @prepayments.has_every_column()
}
