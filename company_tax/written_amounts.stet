// Checks how the books' amounts are written, which can't be told once they've been decoded.
import json { Json, RawJson }
import ./money

type WrittenAmount = RawJson
  where not has_thousands_mark(it.text()),
    "must have at most 2 digits after the point, and no thousands mark"

fn has_thousands_mark(written: Str) -> Bool {
  if json.unquote(written) is some(text) { return money.has_thousands_mark(text) }
  money.has_thousands_mark(written)
}

// A missing amount is left for the real decoder to refuse.
const zero: WrittenAmount = json.encode_raw(0)

// These have just the amounts of Books, and need a field for any that's added there.
data WrittenBooks {
  accounts: List<WrittenAccount> = [],
  assets: List<WrittenAsset> = [],
  losses: List<WrittenEntry> = [],
  prepayments: List<WrittenEntry> = [],
  last_instalment: WrittenAmount = zero,
}

data WrittenAccount { debit: WrittenAmount = zero, credit: WrittenAmount = zero }

data WrittenAsset {
  cost: WrittenAmount = zero,
  depreciated: WrittenAmount = zero,
  disposal: WrittenDisposal?,
}

data WrittenDisposal { proceeds: WrittenAmount = zero }
data WrittenEntry { amount: WrittenAmount = zero }

WrittenBooks is Json

pub fn check(books_json: [u8]) fails json.Error { _ = json.decode<WrittenBooks>(books_json) }
