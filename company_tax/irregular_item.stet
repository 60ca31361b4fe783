// A part of the fiscal profit that isn't expected again next year.
import json { Json }
import ./money { Rupiah }

pub data IrregularItem {
  subject: Text,   // The account or the asset.
  amount: Rupiah,  // A loss is negative.
}

pub IrregularItem is Json

pub fn unless_zero(subject: Str, amount: Rupiah) -> List<IrregularItem> {
  if amount == 0 { [] } else { [IrregularItem { subject, amount }] }
}
