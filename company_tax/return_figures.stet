// Gives an assessment's figures in whole rupiah, which is all that the annual return takes.
import json { Json }
import time { Year }
import ./adjustment { AdjustmentKind }
import ./assessment { Assessment }
import ./money { Rupiah, TooLarge }

// Every amount here is in whole rupiah.
pub data ReturnFigures {
  year: Year,
  turnover: Int,
  accounting_profit: Int,
  adjustments: List<ReturnAdjustment>,
  fiscal_profit: Int,
  taxable_income: Int,
  tax: Int,
  credited: Int,  // For all the prepayments, added up before the sen are dropped.
  due: Int,
  overpaid: Int,
  instalment: Int? = none,  // Next year's new one, if there are instalments.
}

pub ReturnFigures is Json

pub data ReturnAdjustment { kind: AdjustmentKind, subject: Text, basis: Text, amount: Int }
pub ReturnAdjustment is Json

pub fn in_whole_rupiah(assessed: Assessment) -> ReturnFigures fails TooLarge {
  tax = drop_sen(assessed.charge.tax)
  credited = drop_sen(money.total(assessed.settlement.credits, line => line.credited))
  ReturnFigures {
    year: assessed.year,
    turnover: drop_sen(assessed.turnover),
    accounting_profit: drop_sen(assessed.accounting_profit),
    adjustments: whole_adjustments(assessed),
    fiscal_profit: drop_sen(assessed.fiscal_profit),
    taxable_income: drop_sen(assessed.taxable_income),
    tax,
    credited,
    due: max(tax - credited, 0),
    overpaid: max(credited - tax, 0),
    instalment: assessed.instalments.map(plan => drop_sen(plan.monthly)),
  }
}

fn whole_adjustments(assessed: Assessment) -> List<ReturnAdjustment> {
  var lines = List<ReturnAdjustment>()
  for line in assessed.adjustments {
    amount = drop_sen(line.amount)
    if amount != 0 {
      lines.push(ReturnAdjustment {
        kind: line.kind,
        subject: line.subject,
        basis: line.basis,
        amount,
      })
    }
  }

  // Without this line, the profit and the adjustments might miss the taxable income.
  left_over = rupiah_in_dropped_sen(assessed)
  if left_over != 0 {
    lines.push(ReturnAdjustment {
      kind: :rounding,
      subject: "Sen dropped",
      basis: "",
      amount: left_over,
    })
  }

  lines
}

// The reconciliation is exact, so the sen that are dropped from it net to whole rupiah.
fn rupiah_in_dropped_sen(assessed: Assessment) -> Int {
  sen = sen_of(assessed.accounting_profit)
    + assessed.adjustments.sum(line => sen_of(line.amount))
    - sen_of(assessed.taxable_income)
  sen / 100
}

// Goes toward zero, so -125.99 is -125.
fn drop_sen(amount: Rupiah) -> Int { amount.to_int(:down) }

// What `drop_sen` drops. It has the amount's sign.
fn sen_of(amount: Rupiah) -> Int { amount.units % 100 }
