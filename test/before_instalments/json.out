{
  "year": 2024,
  "turnover": 30000000000.00,
  "accounting_profit": 3709999249.50,
  "adjustments": [
    {
      "kind": "separately_taxed_income",
      "subject": "Deposit interest",
      "basis": "Art. 4(2)a",
      "amount": -100000000.00
    },
    {
      "kind": "disallowed_expense",
      "subject": "Donations",
      "basis": "Art. 9(1)g",
      "amount": 45000750.50
    },
    {
      "kind": "book_asset_entry",
      "subject": "Depreciation",
      "basis": "Art. 11",
      "amount": 250000000.00
    },
    {
      "kind": "book_asset_entry",
      "subject": "Gain on van",
      "basis": "Art. 11(8)",
      "amount": -5000000.00
    },
    {
      "kind": "tax_depreciation",
      "subject": "Warehouse",
      "basis": "Art. 11",
      "amount": -100000000.00
    },
    {
      "kind": "tax_depreciation",
      "subject": "Press",
      "basis": "Art. 11",
      "amount": -187500000.19
    },
    {
      "kind": "tax_depreciation",
      "subject": "Van",
      "basis": "Art. 11",
      "amount": -15000000.00
    },
    {
      "kind": "tax_disposal",
      "subject": "Van",
      "basis": "Art. 11",
      "amount": -10000000.00
    },
    {
      "kind": "loss_used",
      "subject": "2020",
      "basis": "Art. 6(2)",
      "amount": -577000000.00
    },
    {
      "kind": "rounding",
      "subject": "",
      "basis": "",
      "amount": -999.81
    }
  ],
  "fiscal_profit": 3587499999.81,
  "taxable_income": 3010499000.00,
  "charge": {
    "percent": 22.0000,
    "at_full_rate": 662309780.00,
    "relief": 52984782.40,
    "tax": 609324997.00,
    "basis": "Art. 17(1)b and 31E"
  },
  "settlement": {
    "credits": [
      {
        "prepayment": {
          "kind": "pph_23",
          "amount": 40000000.00
        },
        "credit": "refundable",
        "credited": 40000000.00,
        "basis": "Art. 23"
      },
      {
        "prepayment": {
          "kind": "pph_25",
          "amount": 480000000.00
        },
        "credit": "refundable",
        "credited": 480000000.00,
        "basis": "Art. 25"
      },
      {
        "prepayment": {
          "kind": "pph_final",
          "amount": 20000000.00
        },
        "credit": "not_creditable",
        "credited": 0.00,
        "basis": "Art. 4(2)"
      }
    ],
    "due": 89324997.00,
    "overpaid": 0.00
  },
  "assets": [
    {
      "asset": {
        "id": "Warehouse",
        "class": "permanent_building",
        "method": "straight_line",
        "in_service": "2020-01",
        "cost": 2000000000.00,
        "depreciated": 400000000.00
      },
      "depreciation": 100000000.00,
      "value_left": 1500000000.00,
      "taxed_gain": 0.00,
      "basis": "Art. 11"
    },
    {
      "asset": {
        "id": "Press",
        "class": "group_2",
        "method": "declining_balance",
        "in_service": "2024-04",
        "cost": 1000000001.00,
        "depreciated": 0.00
      },
      "depreciation": 187500000.19,
      "value_left": 812500000.81,
      "taxed_gain": 0.00,
      "basis": "Art. 11"
    },
    {
      "asset": {
        "id": "Van",
        "class": "group_2",
        "method": "straight_line",
        "in_service": "2021-01",
        "cost": 240000000.00,
        "depreciated": 90000000.00,
        "disposal": {
          "month": "2024-07",
          "proceeds": 125000000.00
        }
      },
      "depreciation": 15000000.00,
      "value_left": 135000000.00,
      "taxed_gain": -10000000.00,
      "basis": "Art. 11"
    }
  ],
  "losses": [
    {
      "loss": {
        "year": 2018,
        "kind": "standard",
        "amount": 200000000.00
      },
      "last_year": 2023,
      "used": 0.00,
      "expired": 200000000.00,
      "carried": 0.00,
      "basis": "Art. 6(2)"
    },
    {
      "loss": {
        "year": 2020,
        "kind": "standard",
        "amount": 577000000.00
      },
      "last_year": 2025,
      "used": 577000000.00,
      "expired": 0.00,
      "carried": 0.00,
      "basis": "Art. 6(2)"
    }
  ],
  "next_year": {
    "year": 2025,
    "first_month": 1,
    "regime": "resident",
    "new_loss_kind": "standard",
    "accounts": [],
    "assets": [
      {
        "id": "Warehouse",
        "class": "permanent_building",
        "method": "straight_line",
        "in_service": "2020-01",
        "cost": 2000000000.00,
        "depreciated": 500000000.00
      },
      {
        "id": "Press",
        "class": "group_2",
        "method": "declining_balance",
        "in_service": "2024-04",
        "cost": 1000000001.00,
        "depreciated": 187500000.19
      }
    ],
    "losses": [],
    "prepayments": []
  }
}
