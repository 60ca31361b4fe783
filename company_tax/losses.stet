// Sets earlier losses against the year's profit (Article 6(2) of the Income Tax Law).
import csv
import json { Json }
import time { Year }
import ./adjustment { Adjustment }
import ./money { Amount, Rupiah }
import ./rule_table { RuleTable }

pub const usual_kind = "standard"

// The unused part of one year's loss. Its kind names a row of the losses table.
pub data Loss { year: Year, kind: Text = usual_kind, amount: Amount }
pub Loss is Json

pub type CarryYears = Int where 0 <= it <= 9999

// A loss can be used in the `carry_years` tax years that follow it.
pub data LossRule { carry_years: CarryYears, basis: Text }
pub LossRule is csv.Csv

// What happened to one loss in the tax year.
pub data LossYear {
  loss: Loss,
  last_year: Int,  // The last tax year in which it can be used.
  used: Amount = 0,
  expired: Amount = 0,
  carried: Amount = 0,
  basis: Text,
}

pub LossYear is Json

pub table LossFault | message: Str {
  listed_twice      | "is listed twice"
  not_earlier       | "isn't from an earlier year"
}

pub data BadLoss { year: Year, fault: LossFault }

BadLoss is Shown {
  fn text(self) -> Text { "the loss of {@year} {@fault.message}" }
}

// Refuses a list of losses that can't be what the company brought into this year.
pub fn check_brought_forward(losses: [Loss], year: Year) fails BadLoss {
  claim succeeds == can_be_brought_forward(losses, year)

  var seen = Set<(Int, Text)>()
  for at, loss in losses {
    invariant every key in seen {
      any i in 0..at { key == (losses[i].year, losses[i].kind) }
    }

    invariant every i in 0..at { seen.has((losses[i].year, losses[i].kind)) }

    if loss.year >= year { fail BadLoss { year: loss.year, fault: :not_earlier } }
    if seen.has((loss.year, loss.kind)) { fail BadLoss { year: loss.year, fault: :listed_twice } }
    seen.add((loss.year, loss.kind))
  }
}

pub spec fn can_be_brought_forward(losses: [Loss], year: Int) -> Bool {
  losses.all(loss => loss.year < year) and losses.all_distinct(loss => (loss.year, loss.kind))
}

pub spec fn have_rules(losses: [Loss], rules: RuleTable<LossRule>) -> Bool {
  losses.all(loss => rules.find(loss.kind, loss.year) is not none)
}

// Uses as much of the losses as the profit allows, and returns them oldest first.
pub fn relieve(
  losses: [Loss],
  rules: RuleTable<LossRule>,
  year: Year,
  profit: Amount,
) -> List<LossYear> {
  claim if succeeds { is_permutation(result.map(entry => entry.loss), losses) }
  claim if succeeds { result.all(entry => expires_by_its_rule(entry, rules)) }
  claim if succeeds { is_lawful_relief(result, year, profit) }
  claim succeeds == have_rules(losses, rules)

  var entries = losses.map(loss => with_expiry(loss, rules))
  spec unsorted = entries
  entries.sort_by(entry => (entry.loss.year, entry.last_year))
  settled = use_in_order(entries, year, profit)

  prove unsorted.map(entry => entry.loss) == losses
  proof permutation_map(entries, unsorted, entry => entry.loss)
  prove settled.map(entry => entry.loss) == entries.map(entry => entry.loss)
  settled
}

pub spec fn expires_by_its_rule(entry: LossYear, rules: RuleTable<LossRule>) -> Bool {
  rules.find(entry.loss.kind, entry.loss.year) is some(rule)
    and entry.last_year == entry.loss.year + rule.carry_years
}

// The losses cover as much of the profit as they can, and no more.
pub spec fn is_lawful_relief(entries: [LossYear], year: Int, profit: Rupiah) -> Bool {
  entries.all(entry => is_accounted_for(entry, year))
    and is_oldest_first(entries, year)
    and entries.sum(entry => entry.used) <= profit
    and (entries.sum(entry => entry.used) == profit or entries.all(entry => is_spent(entry, year)))
}

// All of a loss is used, expired or carried, and each only in the years that allow it.
pub spec fn is_accounted_for(entry: LossYear, year: Int) -> Bool {
  entry.used + entry.expired + entry.carried == entry.loss.amount
    and (entry.used == 0 or year <= entry.last_year)
    and (entry.carried == 0 or year < entry.last_year)
    and (entry.expired == 0 or year >= entry.last_year)
}

pub spec fn is_oldest_first(entries: [LossYear], year: Int) -> Bool {
  every younger in entries {
    every older in entries {
      if younger.used > 0 and goes_before(older, younger) { is_spent(older, year) }
    }
  }
}

// Among the losses of one year, the one that expires first counts as the older.
spec fn goes_before(a: LossYear, b: LossYear) -> Bool {
  a.loss.year < b.loss.year or (a.loss.year == b.loss.year and a.last_year < b.last_year)
}

// No more of this loss could have been used this year.
pub spec fn is_spent(entry: LossYear, year: Int) -> Bool {
  entry.used == entry.loss.amount or year > entry.last_year
}

fn with_expiry(loss: Loss, rules: RuleTable<LossRule>) -> LossYear {
  rule = rules.in_force(loss.kind, loss.year)
  LossYear { loss, last_year: loss.year + rule.carry_years, basis: rule.basis }
}

fn use_in_order(entries: [LossYear], year: Year, profit: Amount) -> List<LossYear> {
  proved require every i in 0..entries.size {
    every j in 0..i { not goes_before(entries[i], entries[j]) }
  }

  claim result.size == entries.size and every at in 0..entries.size {
    result[at].loss == entries[at].loss and result[at].last_year == entries[at].last_year
  }

  claim is_lawful_relief(result, year, profit)

  var profit_left = profit, settled = List<LossYear>()
  for at, entry in entries {
    invariant settled.size == at and every i in 0..at {
      settled[i].loss == entries[i].loss and settled[i].last_year == entries[i].last_year
    }

    invariant settled.all(done => is_accounted_for(done, year))
    invariant is_oldest_first(settled, year)
    invariant settled.sum(done => done.used) + profit_left == profit
    invariant profit_left == 0 or settled.all(done => is_spent(done, year))

    used = if year <= entry.last_year { min(entry.loss.amount, profit_left) } else { 0 }
    profit_left -= used

    // What's unused at the end of its last year expires now, and isn't shown as an asset next year.
    unused = entry.loss.amount - used
    carried = if year < entry.last_year { unused } else { 0 }
    settled.push(LossYear { ..entry, used, expired: unused - carried, carried })
  }

  settled
}

pub fn adjustments(entries: [LossYear]) -> List<Adjustment> {
  claim result.all(line => line.kind is :loss_used)
  claim result.sum(line => line.amount) == -entries.sum(entry => entry.used)

  var lines = List<Adjustment>()
  for entry in entries {
    lines += adjustment.unless_zero(:loss_used, -entry.used, "{entry.loss.year}", entry.basis)
  }

  lines
}

pub fn LossYear.carried_forward(self) -> Loss? {
  claim (result is none) == (@carried == 0)
  claim if result is some(next) {
    next.year == @loss.year and next.kind == @loss.kind and next.amount == @carried
  }

  if @carried == 0 { return none }
  Loss { ..@loss, amount: @carried }
}

// Returns how much of the profit these losses cover. Their own total may be too large to hold.
pub fn total_up_to(losses: [Loss], profit: Amount) -> Amount {
  claim result == min(losses.sum(loss => loss.amount), profit)

  var left = profit
  for loss in losses { left -= min(loss.amount, left) }
  profit - left
}

pub proof fn carried_losses_are_valid(
  entries: [LossYear],
  losses: [Loss],
  rules: RuleTable<LossRule>,
  year: Int,
) {
  require is_permutation(entries.map(entry => entry.loss), losses)
  require can_be_brought_forward(losses, year + 1), have_rules(losses, rules)

  spec carried = entries.filter_map(entry => entry.carried_forward())
  claim can_be_brought_forward(carried, year + 1) and have_rules(carried, rules)

  permutation_distinct(entries.map(entry => entry.loss), losses, loss => (loss.year, loss.kind))
  carried_losses_are_distinct(entries)
}

proof fn carried_losses_are_distinct(entries: [LossYear]) {
  require entries.all_distinct(entry => (entry.loss.year, entry.loss.kind))
  claim entries
    .filter_map(entry => entry.carried_forward())
    .all_distinct(loss => (loss.year, loss.kind))

  if entries.last() is some(last) {
    earlier = entries[..entries.size - 1]
    carried_losses_are_distinct(earlier)
    prove earlier
      .filter_map(entry => entry.carried_forward())
      .all(loss => (loss.year, loss.kind) != (last.loss.year, last.loss.kind))
  }
}

pub spec fn are_usable(losses: [Loss], rules: RuleTable<LossRule>, year: Int) -> Bool {
  losses.all(
    loss => rules.find(loss.kind, loss.year) is some(rule) and year <= loss.year + rule.carry_years
  )
}

pub proof fn carried_losses_are_usable(entries: [LossYear], rules: RuleTable<LossRule>, year: Int) {
  require entries.all(entry => expires_by_its_rule(entry, rules) and is_accounted_for(entry, year))
  claim are_usable(entries.filter_map(entry => entry.carried_forward()), rules, year + 1)
}

// If no loss has expired, only their total matters to the year's income.
pub proof fn usable_losses_are_used(
  entries: [LossYear],
  losses: [Loss],
  rules: RuleTable<LossRule>,
  year: Int,
  profit: Rupiah,
) {
  require is_permutation(entries.map(entry => entry.loss), losses), are_usable(losses, rules, year)
  require entries.all(entry => expires_by_its_rule(entry, rules))
  require is_lawful_relief(entries, year, profit)
  claim entries.sum(entry => entry.used) == min(losses.sum(loss => loss.amount), profit)

  prove entries.all(entry => year <= entry.last_year)
  prove entries.map(entry => entry.loss).sum(loss => loss.amount) == losses.sum(loss => loss.amount)
  prove entries.sum(entry => entry.loss.amount) == losses.sum(loss => loss.amount)
  prove entries.sum(entry => entry.used) <= entries.sum(entry => entry.loss.amount)
}
