// The lines of the reconciliation from accounting profit to taxable income.
import json { Json }
import ./money { Rupiah }

pub table AdjustmentKind  | title: Str                     | is_after_fiscal_profit: Bool {
  disallowed_expense      | "Disallowed expense"           | false
  separately_taxed_income | "Separately taxed income"      | false
  exempt_income           | "Exempt income"                | false
  book_asset_entry        | "Book figure replaced"         | false
  tax_depreciation        | "Tax depreciation"             | false
  tax_disposal            | "Tax gain or loss on disposal" | false
  loss_used               | "Earlier loss used"            | true
  new_loss                | "Loss of this year"            | true
  rounding                | "Rounding down"                | true
}

pub data Adjustment {
  kind: AdjustmentKind,
  subject: Text,   // The account, asset or loss that it's about.
  basis: Text,     // The legal reference from the rule's row.
  amount: Rupiah,  // A positive amount raises taxable income.
}

pub Adjustment is Json

// The lines that lead from one total to the next. A reconciliation has two stages: from the
// accounting profit to the fiscal profit, and from there to the taxable income.
pub data Stage { start: Rupiah, lines: [Adjustment], end: Rupiah }

pub spec fn Stage.adds_up(self) -> Bool { @start + @lines.sum(line => line.amount) == @end }

// Returns a list of that one line, or an empty list if it would change nothing.
pub fn unless_zero(
  kind: AdjustmentKind,
  amount: Rupiah,
  subject: Str = "",
  basis: Str = "",
) -> List<Adjustment> {
  if amount == 0 { [] } else { [Adjustment { kind, subject, basis, amount }] }
}

pub spec fn Adjustment.is_for_an_account(self) -> Bool {
  @kind is :disallowed_expense | :separately_taxed_income | :exempt_income | :book_asset_entry
}

pub spec fn total_of(lines: [Adjustment], kind: AdjustmentKind) -> Rupiah {
  lines.sum(line => if line.kind == kind { line.amount } else { 0 })
}

pub spec fn total_to_fiscal_profit(lines: [Adjustment]) -> Rupiah {
  lines.sum(line => if line.kind.is_after_fiscal_profit { 0 } else { line.amount })
}

pub spec fn count_to_fiscal_profit(lines: [Adjustment]) -> Int {
  lines.count(line => not line.kind.is_after_fiscal_profit)
}

// The lines for accounts and assets all come before those for losses and rounding down.
pub spec fn is_in_two_stages(lines: [Adjustment]) -> Bool {
  cut = count_to_fiscal_profit(lines)
  lines[..cut].all(line => not line.kind.is_after_fiscal_profit)
    and lines[cut..].all(line => line.kind.is_after_fiscal_profit)
}

pub proof fn stages_are_found_again(first: [Adjustment], second: [Adjustment]) {
  require first.all(line => not line.kind.is_after_fiscal_profit)
  require second.all(line => line.kind.is_after_fiscal_profit)

  spec lines = first + second
  spec cut = count_to_fiscal_profit(lines)
  claim cut == first.size
  claim is_in_two_stages(lines)
  claim lines[..cut].sum(line => line.amount) == first.sum(line => line.amount)
  claim lines[cut..].sum(line => line.amount) == second.sum(line => line.amount)
}
