// Gives an assessment's figures in whole rupiah, which is all that the annual return takes.
import json { Json }
import time { Year }
import ./adjustment { Adjustment, AdjustmentKind }
import ./assessment { Assessment, Books }
import ./money { Rupiah, TooLarge }
import ./rules as rule_set { Rules }

// Every amount here is in whole rupiah.
pub data ReturnFigures {
  year: Year,
  turnover: Int,
  accounting_profit: Int,
  adjustments: List<ReturnAdjustment>,
  fiscal_profit: Int,
  taxable_income: Int,
  tax: Int,
  credited: Int,  // For all the prepayments, added up before the sen are dropped.
  due: Int,
  overpaid: Int,
  instalment: Int? = none,  // Next year's new one, if there are instalments.
}

pub ReturnFigures is Json

pub data ReturnAdjustment { kind: AdjustmentKind, subject: Text, basis: Text, amount: Int }
pub ReturnAdjustment is Json

pub fn in_whole_rupiah(assessed: Assessment) -> ReturnFigures fails TooLarge {
  claim succeeds == (credited_total(assessed).units <= Int.max_value())
  claim if succeeds { has_the_totals(result, assessed) }
  claim if succeeds and adds_up(assessed) { has_the_adjustments(result.adjustments, assessed) }
  claim if succeeds and adds_up(assessed) {
    result.accounting_profit + result.adjustments.sum(line => line.amount) == result.taxable_income
  }

  tax = drop_sen(assessed.charge.tax)
  credited = drop_sen(money.total(assessed.settlement.credits, line => line.credited))
  ReturnFigures {
    year: assessed.year,
    turnover: drop_sen(assessed.turnover),
    accounting_profit: drop_sen(assessed.accounting_profit),
    adjustments: whole_adjustments(assessed),
    fiscal_profit: drop_sen(assessed.fiscal_profit),
    taxable_income: drop_sen(assessed.taxable_income),
    tax,
    credited,
    due: max(tax - credited, 0),
    overpaid: max(credited - tax, 0),
    instalment: assessed.instalments.map(plan => drop_sen(plan.monthly)),
  }
}

fn whole_adjustments(assessed: Assessment) -> List<ReturnAdjustment> {
  claim if adds_up(assessed) { has_the_adjustments(result, assessed) }
  claim if adds_up(assessed) {
    whole_part(assessed.accounting_profit) + result.sum(line => line.amount)
      == whole_part(assessed.taxable_income)
  }

  var lines = whole_lines(assessed.adjustments)

  // Without this line, the profit and the adjustments might miss the taxable income.
  left_over = rupiah_in_dropped_sen(assessed)
  if left_over != 0 {
    lines.push(ReturnAdjustment {
      kind: :rounding,
      subject: "Sen dropped",
      basis: "",
      amount: left_over,
    })
  }

  lines
}

fn whole_lines(lines: [Adjustment]) -> List<ReturnAdjustment> {
  spec kept = lines.filter(line => whole_part(line.amount) != 0)
  claim result.size == kept.size and every at, line in kept { is_copy_of(result[at], line) }
  claim result.sum(line => line.amount) == lines.sum(line => whole_part(line.amount))

  lines.filter(line => drop_sen(line.amount) != 0).map(line => ReturnAdjustment {
    kind: line.kind,
    subject: line.subject,
    basis: line.basis,
    amount: drop_sen(line.amount),
  })
}

// The reconciliation is exact, so the sen that are dropped from it net to whole rupiah.
fn rupiah_in_dropped_sen(assessed: Assessment) -> Int {
  claim if adds_up(assessed) { result == shortfall(assessed) }
  claim result.abs() <= assessed.adjustments.size + 1

  sen = sen_of(assessed.accounting_profit)
    + assessed.adjustments.sum(line => sen_of(line.amount))
    - sen_of(assessed.taxable_income)
  sen / 100
}

// Goes toward zero, so -125.99 is -125.
fn drop_sen(amount: Rupiah) -> Int { amount.to_int(:down) }

// What `drop_sen` drops. It has the amount's sign.
fn sen_of(amount: Rupiah) -> Int { amount.units % 100 }

// Any books that can be assessed have a return, which adds up and has exactly their tax and
// instalment. Nobody who files it pays less than is due, or claims back more than was overpaid.
// Nothing calls this. It's here for its claim, which is about an assessment and its return.
pub fn return_is_fit_to_file(books: Books, rules: Rules) -> ProofOnly<Bool> {
  claim if succeeds { result }

  assessed = books.assess(rules)
  figures = assessed.return_figures() catch _ { return proof_only(false) }
  proof_only(
    has_the_totals(figures, assessed)
      and has_the_adjustments(figures.adjustments, assessed)
      and reaches_its_fiscal_profit(figures)
      and figures.accounting_profit + figures.adjustments.sum(line => line.amount)
        == figures.taxable_income
      and figures.tax * 100 == assessed.charge.tax.units
      and 0 <= figures.tax <= figures.taxable_income
      and figures.instalment.map(amount => amount * 100) == assessed.instalments?.monthly.units
      and figures.due * 100 >= assessed.settlement.due.units
      and figures.overpaid * 100 <= assessed.settlement.overpaid.units
  )
}

// A form can rule off the lines for accounts and assets from those for losses and rounding down,
// and add up to the fiscal profit there.
spec fn reaches_its_fiscal_profit(figures: ReturnFigures) -> Bool {
  any at in 0..=figures.adjustments.size { has_fiscal_profit_at(figures, at) }
}

spec fn has_fiscal_profit_at(figures: ReturnFigures, at: Int) -> Bool {
  lines = figures.adjustments
  0 <= at <= lines.size
    and lines[..at].all(line => not line.kind.is_after_fiscal_profit or is_sen_dropped(line))
    and lines[at..].all(line => line.kind.is_after_fiscal_profit)
    and figures.accounting_profit + lines[..at].sum(line => line.amount) == figures.fiscal_profit
}

spec fn is_sen_dropped(line: ReturnAdjustment) -> Bool {
  line.kind is :rounding and line.subject == "Sen dropped"
}

spec fn has_the_totals(figures: ReturnFigures, assessed: Assessment) -> Bool {
  figures.year == assessed.year
    and figures.turnover == whole_part(assessed.turnover)
    and figures.accounting_profit == whole_part(assessed.accounting_profit)
    and figures.fiscal_profit == whole_part(assessed.fiscal_profit)
    and figures.taxable_income == whole_part(assessed.taxable_income)
    and figures.tax == whole_part(assessed.charge.tax)
    and figures.credited == whole_part(credited_total(assessed))
    and figures.due - figures.overpaid == figures.tax - figures.credited
    and min(figures.due, figures.overpaid) == 0
    and figures.instalment == assessed.instalments.map(plan => whole_part(plan.monthly))
}

// The assessment's own lines come first. There's one more only if they miss the taxable income.
spec fn has_the_adjustments(lines: [ReturnAdjustment], assessed: Assessment) -> Bool {
  kept = assessed.adjustments.filter(line => whole_part(line.amount) != 0)
  gap = shortfall(assessed)
  lines.size == kept.size + (if gap == 0 { 0 } else { 1 })
    and (every at, line in kept { is_copy_of(lines[at], line) })
    and (if gap != 0 {
      last = lines[kept.size]
      last.kind is :rounding and last.subject == "Sen dropped" and last.amount == gap
    })
}

// How far the profit and the adjustments fall short of the taxable income, once all lose their sen.
spec fn shortfall(assessed: Assessment) -> Int {
  whole_part(assessed.taxable_income)
    - whole_part(assessed.accounting_profit)
    - assessed.adjustments.sum(line => whole_part(line.amount))
}

spec fn is_copy_of(whole: ReturnAdjustment, exact: Adjustment) -> Bool {
  whole.kind == exact.kind
    and whole.subject == exact.subject
    and whole.basis == exact.basis
    and whole.amount == whole_part(exact.amount)
}

spec fn adds_up(assessed: Assessment) -> Bool {
  assessed.accounting_profit + assessed.adjustments.sum(line => line.amount)
    == assessed.taxable_income
}

spec fn credited_total(assessed: Assessment) -> Rupiah {
  assessed.settlement.credits.sum(line => line.credited)
}

spec fn whole_part(amount: Rupiah) -> Int {
  claim result.abs() * 100 <= amount.units.abs() < result.abs() * 100 + 100

  amount.units / 100
}
