// What several tests share.
import ./money { Amount }
import ./accounts { Account }
import ./rules { Rules }

const sample_files = embed "sample_rules/"

pub fn sample_rules() -> Rules {
  Rules.read(title => {
    (_, bytes) =
      sample_files.first_where(((name, _)) => name == "{title}.csv") else panic("it's there")
    bytes.utf8_lossy()
  })
}

pub fn income(category: Str, credit: Amount) -> Account {
  Account { name: category, category, credit }
}

pub fn expense(category: Str, debit: Amount) -> Account {
  Account { name: category, category, debit }
}
