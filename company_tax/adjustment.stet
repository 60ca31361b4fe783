// One line of the reconciliation from accounting profit to taxable income.
import json { Json }
import ./money { Rupiah }

pub table AdjustmentKind  | title: Str {
  disallowed_expense      | "Disallowed expense"
  separately_taxed_income | "Separately taxed income"
  exempt_income           | "Exempt income"
  book_asset_entry        | "Book figure replaced"
  tax_depreciation        | "Tax depreciation"
  tax_disposal            | "Tax gain or loss on disposal"
  loss_used               | "Earlier loss used"
  new_loss                | "Loss of this year"
  rounding                | "Rounding down"
}

pub data Adjustment {
  kind: AdjustmentKind,
  subject: Text,   // The account, asset or loss that it's about.
  basis: Text,     // The legal reference from the rule's row.
  amount: Rupiah,  // A positive amount raises taxable income.
}

pub Adjustment is Json

// Returns a list of that one line, or an empty list if it would change nothing.
pub fn unless_zero(
  kind: AdjustmentKind,
  amount: Rupiah,
  subject: Str = "",
  basis: Str = "",
) -> List<Adjustment> {
  if amount == 0 { [] } else { [Adjustment { kind, subject, basis, amount }] }
}
