// Reads the books from JSON, and refuses the slips that plain decoding would miss.
import json { Json, RawJson }
import ./accounts { Account }
import ./assessment { Books }
import ./money

pub fn read_books(source: [u8]) -> Books fails json.Error {
  has_amount = json.decode<WrittenBooks>(source).accounts.map(account => account.has_amount())
  books = json.decode_strict<Books>(source)

  // This comes last, so that a misspelled `credit` is refused for its spelling.
  for at, account in books.accounts {
    if has_amount.get(at) != true { fail no_amount(at, account) }
  }

  books
}

fn no_amount(at: Size, account: Account) -> json.Error {
  path: LogLine = "accounts[{at}]"
  reason: LogLine = "account {account.name} needs a debit or a credit"
  json.Error { path: "{path}", reason }.with_logged_path(path)
}

// The amounts of Books as they're written, since Books can't tell 750.000 from 750, or an amount
// that's left out from 0. Decoding this refuses a thousands mark, so it needs a field for any
// amount that's added to Books.
data WrittenBooks {
  accounts: List<WrittenAccount> = [],
  assets: List<WrittenAsset> = [],
  losses: List<WrittenEntry> = [],
  prepayments: List<WrittenEntry> = [],
  last_instalment: WrittenAmount = missing,
}

WrittenBooks is Json

data WrittenAccount { debit: WrittenAmount = missing, credit: WrittenAmount = missing }

data WrittenAsset {
  cost: WrittenAmount = missing,
  depreciated: WrittenAmount = missing,
  disposal: WrittenDisposal?,
}

data WrittenDisposal { proceeds: WrittenAmount = missing }
data WrittenEntry { amount: WrittenAmount = missing }

type WrittenAmount = RawJson
  where not has_thousands_mark(it.text()),
    "must have at most 2 digits after the point, and no thousands mark"

// Stands for an amount that's left out. A null that's really written is for the real decoder to
// refuse.
const missing: WrittenAmount = json.encode_raw<Int?>(none)

fn WrittenAccount.has_amount(self) -> Bool { @debit != missing or @credit != missing }

fn has_thousands_mark(written: Str) -> Bool {
  if json.unquote(written) is some(text) { return money.has_thousands_mark(text) }
  money.has_thousands_mark(written)
}
