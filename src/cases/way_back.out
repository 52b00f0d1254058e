{
  "as_of": "2020-03-31",
  "extra_charges": [],
  "reductions": [],
  "refunds": [],
  "refunds_total": 0.00,
  "at_risk": [
    {
      "zone": "north",
      "deadline": "2026-03-02",
      "days_left": 2162,
      "amount": 4000.00
    }
  ],
  "zones": [
    {
      "zone": "north",
      "balance": {
        "collected": 4000.00,
        "spent": 0.00,
        "held": 4000.00,
        "refunded": 0.00
      }
    }
  ],
  "payments": [
    {
      "zone": "north",
      "permit": "oak",
      "payment": "R-1",
      "date": "2020-03-02",
      "deadline": "2026-03-02",
      "balance": {
        "collected": 4000.00,
        "spent": 0.00,
        "held": 4000.00,
        "refunded": 0.00
      },
      "pays_for": [
        {
          "home": "lot 1",
          "amount": 4000.00
        }
      ]
    }
  ],
  "fees": [
    {
      "permit": "oak",
      "home": "lot 1",
      "amount": 4000.00,
      "unpaid": 0.00
    },
    {
      "permit": "oak",
      "home": "lot 2",
      "amount": 4000.00,
      "unpaid": 4000.00
    },
    {
      "permit": "oak",
      "home": "lot 3",
      "amount": 4000.00,
      "unpaid": 4000.00
    }
  ],
  "matches": [],
  "uncovered": [],
  "owed_back": []
}
