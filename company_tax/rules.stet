// The five tables that a tax specialist supplies.
import ./accounts { AccountRule }
import ./assets { AssetRule }
import ./losses { LossRule }
import ./prepayments { PrepaymentRule }
import ./rates { RateRule }
import ./rule_table { BadTable, RuleTable }

pub type Rules {
  internal accounts: RuleTable<AccountRule>,
  internal assets: RuleTable<AssetRule>,
  internal losses: RuleTable<LossRule>,
  internal rates: RuleTable<RateRule>,
  internal prepayments: RuleTable<PrepaymentRule>,
}

// Reads each table from CSV. `csv_of` is given a table's title, such as "rates", and returns its
// text.
pub fn Rules.read<E>(csv_of: fn(Str) -> Text fails E) -> Rules fails E | BadTable {
  Rules {
    accounts: RuleTable<AccountRule>.read("accounts", csv_of("accounts")),
    assets: RuleTable<AssetRule>.read("assets", csv_of("assets")),
    losses: RuleTable<LossRule>.read("losses", csv_of("losses")),
    rates: RuleTable<RateRule>.read("rates", csv_of("rates")),
    prepayments: RuleTable<PrepaymentRule>.read("prepayments", csv_of("prepayments")),
  }
}
