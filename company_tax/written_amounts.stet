// Checks how the books' amounts are written, which can't be told once they've been decoded.
import json { Json, RawJson }
import ./money

type WrittenAmount = RawJson
  where not has_thousands_mark(it.text()),
    "must have at most 2 digits after the point, and no thousands mark"

fn has_thousands_mark(written: Str) -> Bool {
  if json.unquote(written) is some(text) { return money.has_thousands_mark(text) }
  money.has_thousands_mark(written)
}

// Stands for an amount that's left out. A null that's really written is for the real decoder to
// refuse.
const missing: WrittenAmount = json.encode_raw<Int?>(none)

// These have just the amounts of Books, and need a field for any that's added there.
data WrittenBooks {
  accounts: List<WrittenAccount> = [],
  assets: List<WrittenAsset> = [],
  losses: List<WrittenEntry> = [],
  prepayments: List<WrittenEntry> = [],
  last_instalment: WrittenAmount = missing,
}

data WrittenAccount { debit: WrittenAmount = missing, credit: WrittenAmount = missing }

data WrittenAsset {
  cost: WrittenAmount = missing,
  depreciated: WrittenAmount = missing,
  disposal: WrittenDisposal?,
}

data WrittenDisposal { proceeds: WrittenAmount = missing }
data WrittenEntry { amount: WrittenAmount = missing }

WrittenBooks is Json

// Refuses a thousands mark. Returns the position of the first account that has no amount, if any.
pub fn check(books_json: [u8]) -> Size? fails json.Error {
  written = json.decode<WrittenBooks>(books_json)
  written.accounts.find_where(account => account.debit == missing and account.credit == missing)
}
