{
  "year": 2025,
  "first_month": 1,
  "regime": "resident",
  "new_loss_kind": "standard",
  "accounts": [],
  "assets": [
    {
      "id": "Warehouse",
      "class": "permanent_building",
      "method": "straight_line",
      "in_service": "2020-01",
      "cost": 2000000000.00,
      "depreciated": 500000000.00
    },
    {
      "id": "Press",
      "class": "group_2",
      "method": "declining_balance",
      "in_service": "2024-04",
      "cost": 1000000001.00,
      "depreciated": 187500000.19
    }
  ],
  "losses": [],
  "prepayments": []
}
