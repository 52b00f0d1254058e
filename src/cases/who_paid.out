{
  "as_of": "2022-04-01",
  "extra_charges": [],
  "reductions": [],
  "refunds": [],
  "refunds_total": 0.00,
  "at_risk": [
    {
      "zone": "north",
      "deadline": "2025-02-01",
      "days_left": 1037,
      "amount": 6000.00
    }
  ],
  "zones": [
    {
      "zone": "north",
      "balance": {
        "collected": 11000.00,
        "spent": 0.00,
        "held": 11000.00,
        "refunded": 0.00
      }
    }
  ],
  "payments": [
    {
      "zone": "north",
      "permit": "alder",
      "payment": "R-1",
      "date": "2020-02-01",
      "deadline": "2025-02-01",
      "balance": {
        "collected": 6000.00,
        "spent": 0.00,
        "held": 6000.00,
        "refunded": 0.00
      },
      "pays_for": [
        {
          "home": "lot 1",
          "amount": 3000.00
        },
        {
          "home": "lot 2",
          "amount": 3000.00
        }
      ]
    },
    {
      "zone": "north",
      "permit": "alder",
      "payment": "R-2",
      "date": "2020-05-01",
      "deadline": "2025-05-01",
      "balance": {
        "collected": 5000.00,
        "spent": 0.00,
        "held": 5000.00,
        "refunded": 0.00
      },
      "pays_for": [
        {
          "home": "lot 0",
          "amount": 4000.00
        },
        {
          "home": "lot 1",
          "amount": 1000.00
        }
      ]
    }
  ],
  "fees": [
    {
      "permit": "alder",
      "home": "lot 1",
      "amount": 4000.00,
      "unpaid": 0.00
    },
    {
      "permit": "alder",
      "home": "lot 2",
      "amount": 4000.00,
      "unpaid": 1000.00
    },
    {
      "permit": "alder",
      "home": "lot 0",
      "amount": 4000.00,
      "unpaid": 0.00
    }
  ],
  "matches": [],
  "uncovered": [],
  "owed_back": []
}
