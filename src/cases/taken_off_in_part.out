{
  "as_of": "2020-06-14",
  "extra_charges": [],
  "reductions": [],
  "refunds": [
    {
      "permit": "oak",
      "payment": "R-3",
      "reason": "overpaid",
      "recipient": "First Bank",
      "principal": 500.00,
      "interest": 3.00,
      "total": 503.00
    }
  ],
  "refunds_total": 503.00,
  "at_risk": [
    {
      "zone": "north",
      "deadline": "2025-04-02",
      "days_left": 1753,
      "amount": 4000.00
    }
  ],
  "zones": [
    {
      "zone": "north",
      "balance": {
        "collected": 5100.00,
        "spent": 0.00,
        "held": 4000.00,
        "refunded": 1100.00
      }
    }
  ],
  "payments": [
    {
      "zone": "north",
      "permit": "oak",
      "payment": "R-2",
      "date": "2020-04-02",
      "deadline": "2025-04-02",
      "balance": {
        "collected": 4600.00,
        "spent": 0.00,
        "held": 4000.00,
        "refunded": 600.00
      },
      "pays_for": [
        {
          "home": "lot 1",
          "amount": 4000.00
        }
      ]
    },
    {
      "zone": "north",
      "permit": "oak",
      "payment": "R-3",
      "date": "2020-04-02",
      "deadline": "2025-04-02",
      "balance": {
        "collected": 500.00,
        "spent": 0.00,
        "held": 0.00,
        "refunded": 500.00
      },
      "pays_for": []
    }
  ],
  "fees": [
    {
      "permit": "oak",
      "home": "lot 1",
      "amount": 4000.00,
      "unpaid": 0.00
    }
  ],
  "matches": [],
  "uncovered": [],
  "owed_back": [
    {
      "permit": "oak",
      "payment": "R-1",
      "payer": "Oak",
      "amount": 400.00
    }
  ]
}
