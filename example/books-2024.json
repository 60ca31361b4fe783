{
  "year": 2024,
  "regime": "resident",
  "accounts": [
    {"name": "Sales", "category": "revenue", "credit": 29900000000},
    {"name": "Deposit interest", "category": "deposit_interest", "credit": 100000000},
    {"name": "Operating costs", "category": "deductible_expense", "debit": 26000000000},
    {"name": "Donations", "category": "donations", "debit": 45000750.50},
    {"name": "Depreciation", "category": "book_depreciation", "debit": 250000000},
    {"name": "Gain on van", "category": "book_disposal_result", "credit": 5000000}
  ],
  "assets": [
    {"id": "Warehouse", "class": "permanent_building", "method": "straight_line",
     "in_service": "2020-01", "cost": 2000000000, "depreciated": 400000000},
    {"id": "Press", "class": "group_2", "method": "declining_balance",
     "in_service": "2024-04", "cost": 1000000001, "depreciated": 0},
    {"id": "Van", "class": "group_2", "method": "straight_line",
     "in_service": "2021-01", "cost": 240000000, "depreciated": 90000000,
     "disposal": {"month": "2024-07", "proceeds": 125000000}}
  ],
  "losses": [
    {"year": 2018, "amount": 200000000},
    {"year": 2020, "amount": 577000000}
  ],
  "prepayments": [
    {"kind": "pph_23", "amount": 40000000},
    {"kind": "pph_25", "amount": 480000000},
    {"kind": "pph_final", "amount": 20000000}
  ],
  "last_instalment": 40000000
}
