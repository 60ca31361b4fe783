// The five tables that a tax specialist supplies.
import ./accounts { AccountRule }
import ./assets { AssetRule }
import ./losses { LossRule }
import ./prepayments { PrepaymentRule }
import ./rates { RateRule }
import ./rule_table { BadTable, RuleTable }
import ./table_csv { read_table }

pub type Rules {
  internal accounts: RuleTable<AccountRule>,
  internal assets: RuleTable<AssetRule>,
  internal losses: RuleTable<LossRule>,
  internal rates: RuleTable<RateRule>,
  internal prepayments: RuleTable<PrepaymentRule>,
  internal has_instalment_columns: Bool,
}

// Reads each table from CSV. `csv_of` is given a table's title, such as "rates", and returns its
// text.
pub fn Rules.read<E>(csv_of: fn(Str) -> Text fails E) -> Rules fails E | BadTable {
  account_table = read_table<AccountRule>("accounts", csv_of("accounts"))
  asset_table = read_table<AssetRule>("assets", csv_of("assets"))
  loss_table = read_table<LossRule>("losses", csv_of("losses"))
  rate_table = read_table<RateRule>("rates", csv_of("rates"))
  prepayment_table = read_table<PrepaymentRule>("prepayments", csv_of("prepayments"))

  // Instalments need one column from each of these tables. Older tables have none of the three, and
  // with only some of them, the rest would have to be guessed.
  omissions = [account_table.omission, rate_table.omission, prepayment_table.omission]
  has_instalment_columns = omissions.any(omission => omission is none)
  for omission in omissions {
    if has_instalment_columns and omission is some(refusal) { fail refusal }
  }

  Rules {
    accounts: account_table.rules,
    assets: asset_table.rules,
    losses: loss_table.rules,
    rates: rate_table.rules,
    prepayments: prepayment_table.rules,
    has_instalment_columns,
  }
}
