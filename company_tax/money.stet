// Exact amounts of money, and the arithmetic on them that can round or overflow.

// Ledgers keep sen, so there are two decimal places.
pub type Rupiah = Decimal(2)

// A balance, a cost or a payment. Any two of these can be subtracted without overflow.
pub type Amount = Rupiah where it >= 0

pub type Percentage = Decimal(4)
pub type Percent = Percentage where 0 <= it <= 100

// A total is beyond what a Rupiah can hold, which is about 92 quadrillion.
pub data TooLarge {}

TooLarge is Shown {
  fn text(self) -> Text { "the amounts add up to more than 92 quadrillion rupiah" }
}

// Books whose amounts add up to no more than this are proved to fit.
pub const safe_total = Rupiah(40_000_000_000_000_000)

const marks = ascii_set(".,")

// Finds a number such as 1.000 or 25,500, which could be decoded as a thousandth of what's meant.
pub fn has_thousands_mark(written: Str) -> Bool {
  mark = written.find_in(marks) else return false
  (thousands, ones) = (written.bytes[..mark], written.bytes[mark + 1..])
  ones.size == 3
    and ones.to_u64() is not none
    and thousands.to_int() is some(count)
    and 1 <= count <= 999
}

// Adds up an amount for each item. Only the total has to fit, so the items' order doesn't matter.
pub fn total<T>(items: [T], amount_of: pure fn(T) -> Rupiah) -> Rupiah fails TooLarge {
  claim if succeeds { result == items.sum(amount_of) }
  claim succeeds == (Int.min_value() <= items.sum(amount_of).units <= Int.max_value())

  var sen: i128 = 0
  for at, item in items {
    invariant sen == items[..at].sum(amount_of).units

    sen += amount_of(item).units
  }

  Rupiah.units(Int.of(sen) else fail TooLarge {})
}

// Returns a percentage of the amount, to the nearest sen. Half a sen rounds away from zero, so a
// debit and the credit that reverses it cancel out.
pub fn percent_of(amount: Rupiah, percent: Percent) -> Rupiah {
  claim min(amount, 0) <= result <= max(amount, 0)
  claim if percent == 100 { result == amount }
  claim result == exact_percent(amount, percent)

  amount.mul_div_decimal(percent, Percentage(100), :half_up) else never
}

// What the claims mean by a percentage. A Percentage's units are millionths of the whole.
pub spec fn exact_percent(amount: Rupiah, percent: Percentage) -> Rupiah {
  nearest_sen(amount.units * percent.units, 1_000_000)
}

// Rounds a fraction of sen to the nearest whole one, and a half away from zero.
pub spec fn nearest_sen(numerator: Int, denominator: Int) -> Rupiah {
  if denominator <= 0 { return 0 }
  half = if numerator < 0 { -denominator } else { denominator }
  Rupiah.units((2 * numerator + half) / (2 * denominator))
}
