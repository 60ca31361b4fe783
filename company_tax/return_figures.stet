// Gives an assessment's figures in whole rupiah, which is all that the annual return takes.
import json { Json }
import time { Year }
import ./adjustment { Adjustment, AdjustmentKind, Stage }
import ./assessment { Assessment, Books, adds_up, stages_of }
import ./money { Rupiah, TooLarge }
import ./prepayments
import ./rules as rule_set { Rules }

// Every amount here is in whole rupiah.
pub data ReturnFigures {
  year: Year,
  turnover: Int,
  accounting_profit: Int,
  adjustments: List<ReturnAdjustment>,
  fiscal_profit: Int,
  taxable_income: Int,
  tax: Int,
  credited: Int,  // For all the prepayments, added up before the sen are dropped.
  due: Int,
  overpaid: Int,
  instalment: Int? = none,  // Next year's new one, if there are instalments.
}

pub ReturnFigures is Json

pub data ReturnAdjustment { kind: AdjustmentKind, subject: Text, basis: Text, amount: Int }
pub ReturnAdjustment is Json

pub fn in_whole_rupiah(assessed: Assessment) -> ReturnFigures fails TooLarge {
  claim succeeds == prepayments.total_fits(assessed.settlement.credits)
  claim if succeeds { has_the_totals(result, assessed) }
  claim if succeeds and adds_up(assessed) { has_the_adjustments(result.adjustments, assessed) }
  claim if succeeds and adds_up(assessed) { reaches_its_fiscal_profit(result) }
  claim if succeeds and adds_up(assessed) {
    result.accounting_profit + result.adjustments.sum(line => line.amount) == result.taxable_income
  }

  lines = assessed.adjustments
  cut = lines.count(line => not line.kind.is_after_fiscal_profit)
  first = Stage {
    start: assessed.accounting_profit,
    lines: lines[..cut],
    end: assessed.fiscal_profit,
  }

  second = Stage { start: first.end, lines: lines[cut..], end: assessed.taxable_income }

  tax = drop_sen(assessed.charge.tax)
  credited = drop_sen(money.total(assessed.settlement.credits, line => line.credited))
  figures = ReturnFigures {
    year: assessed.year,
    turnover: drop_sen(assessed.turnover),
    accounting_profit: drop_sen(assessed.accounting_profit),
    adjustments: whole_stage(first) + whole_stage(second),
    fiscal_profit: drop_sen(assessed.fiscal_profit),
    taxable_income: drop_sen(assessed.taxable_income),
    tax,
    credited,
    due: max(tax - credited, 0),
    overpaid: max(credited - tax, 0),
    instalment: assessed.instalments.map(plan => drop_sen(plan.monthly)),
  }

  spec subtotal = figures.fiscal_profit - figures.accounting_profit
  prove if adds_up(assessed) {
    splits_at(figures.adjustments, size_on_return(first), subtotal)
  }

  figures
}

fn whole_stage(stage: Stage) -> List<ReturnAdjustment> {
  claim if stage.adds_up() { is_the_stage(result, stage) }
  claim if stage.adds_up() {
    whole_part(stage.start) + result.sum(line => line.amount) == whole_part(stage.end)
  }

  var lines = whole_lines(stage.lines)

  // Without this line, the stage might miss its total.
  left_over = rupiah_in_dropped_sen(stage)
  if left_over != 0 {
    lines.push(ReturnAdjustment {
      kind: :rounding,
      subject: "Sen dropped",
      basis: "",
      amount: left_over,
    })
  }

  lines
}

fn whole_lines(lines: [Adjustment]) -> List<ReturnAdjustment> {
  spec kept = kept_lines(lines)
  claim result.size == kept.size and every at, line in kept { is_copy_of(result[at], line) }
  claim result.sum(line => line.amount) == lines.sum(line => whole_part(line.amount))

  lines.filter(line => drop_sen(line.amount) != 0).map(line => ReturnAdjustment {
    kind: line.kind,
    subject: line.subject,
    basis: line.basis,
    amount: drop_sen(line.amount),
  })
}

// A stage adds up exactly, so the sen that are dropped from it net to the whole rupiah that it then
// lacks. Subtracting its whole lines from its total gives the same, but could overflow partway:
// only the lines' total is known to fit, and about a hundred of the largest would fill an Int.
fn rupiah_in_dropped_sen(stage: Stage) -> Int {
  claim if stage.adds_up() { result == shortfall(stage) }
  claim result.abs() <= stage.lines.size + 1

  sen = sen_of(stage.start) + stage.lines.sum(line => sen_of(line.amount)) - sen_of(stage.end)
  sen / 100
}

// Goes toward zero, so -125.99 is -125.
fn drop_sen(amount: Rupiah) -> Int { amount.to_int(:down) }

// What `drop_sen` drops. It has the amount's sign.
fn sen_of(amount: Rupiah) -> Int { amount.units % 100 }

// Any books that can be assessed have a return, which adds up and has exactly their tax and
// instalment. Nobody who files it pays less than is due, or claims back more than was overpaid.
// Nothing calls this. It's here for its claim, which is about an assessment and its return.
pub fn return_is_fit_to_file(books: Books, rules: Rules) -> ProofOnly<Bool> {
  claim if succeeds { result }

  assessed = books.assess(rules)
  figures = assessed.return_figures() catch _ { return proof_only(false) }
  proof_only(
    has_the_totals(figures, assessed)
      and has_the_adjustments(figures.adjustments, assessed)
      and reaches_its_fiscal_profit(figures)
      and figures.accounting_profit + figures.adjustments.sum(line => line.amount)
        == figures.taxable_income
      and figures.tax * 100 == assessed.charge.tax.units
      and 0 <= figures.tax <= figures.taxable_income
      and figures.instalment.map(amount => amount * 100) == assessed.instalments?.monthly.units
      and figures.due * 100 >= assessed.settlement.due.units
      and figures.overpaid * 100 <= assessed.settlement.overpaid.units
  )
}

// A form can rule off the lines for accounts and assets from those for losses and rounding down,
// and add up to the fiscal profit there.
spec fn reaches_its_fiscal_profit(figures: ReturnFigures) -> Bool {
  any at in 0..=figures.adjustments.size {
    splits_at(figures.adjustments, at, figures.fiscal_profit - figures.accounting_profit)
  }
}

// The lines before `at` are the first stage, and add up to the subtotal. A line's kind says which
// stage it's in, except for `Sen dropped`. That can end either stage, though its kind is always
// `rounding`, which otherwise belongs to the second.
spec fn splits_at(lines: [ReturnAdjustment], at: Int, subtotal: Int) -> Bool {
  0 <= at <= lines.size
    and lines[..at].all(line => not line.kind.is_after_fiscal_profit or is_sen_dropped(line))
    and lines[at..].all(line => line.kind.is_after_fiscal_profit)
    and lines[..at].sum(line => line.amount) == subtotal
}

spec fn is_sen_dropped(line: ReturnAdjustment) -> Bool {
  line.kind is :rounding and line.subject == "Sen dropped"
}

spec fn has_the_totals(figures: ReturnFigures, assessed: Assessment) -> Bool {
  figures.year == assessed.year
    and figures.turnover == whole_part(assessed.turnover)
    and figures.accounting_profit == whole_part(assessed.accounting_profit)
    and figures.fiscal_profit == whole_part(assessed.fiscal_profit)
    and figures.taxable_income == whole_part(assessed.taxable_income)
    and figures.tax == whole_part(assessed.charge.tax)
    and figures.credited == whole_part(prepayments.credited_total(assessed.settlement.credits))
    and figures.due - figures.overpaid == figures.tax - figures.credited
    and min(figures.due, figures.overpaid) == 0
    and figures.instalment == assessed.instalments.map(plan => whole_part(plan.monthly))
}

// The lines are the stage up to the fiscal profit, and then the one up to the taxable income.
spec fn has_the_adjustments(lines: [ReturnAdjustment], assessed: Assessment) -> Bool {
  (first, second) = stages_of(assessed)
  at = size_on_return(first)
  at <= lines.size and is_the_stage(lines[..at], first) and is_the_stage(lines[at..], second)
}

// The assessment's own lines come first. There's one more only if they miss the stage's total.
spec fn is_the_stage(lines: [ReturnAdjustment], stage: Stage) -> Bool {
  kept = kept_lines(stage.lines)
  gap = shortfall(stage)
  lines.size == size_on_return(stage)
    and (every at, line in kept { is_copy_of(lines[at], line) })
    and (if gap != 0 {
      is_sen_dropped(lines[kept.size]) and lines[kept.size].amount == gap
    })
}

spec fn size_on_return(stage: Stage) -> Int {
  kept_lines(stage.lines).size + (if shortfall(stage) == 0 { 0 } else { 1 })
}

spec fn kept_lines(lines: [Adjustment]) -> [Adjustment] {
  lines.filter(line => whole_part(line.amount) != 0)
}

// How far a stage falls short of its end, once all its amounts lose their sen.
spec fn shortfall(stage: Stage) -> Int {
  whole_part(stage.end) - whole_part(stage.start) - stage.lines.sum(line => whole_part(line.amount))
}

spec fn is_copy_of(whole: ReturnAdjustment, exact: Adjustment) -> Bool {
  whole.kind == exact.kind
    and whole.subject == exact.subject
    and whole.basis == exact.basis
    and whole.amount == whole_part(exact.amount)
}

spec fn whole_part(amount: Rupiah) -> Int {
  claim result.abs() * 100 <= amount.units.abs() < result.abs() * 100 + 100

  amount.units / 100
}
