{
  "rules": {
    "years_to_spend": 5,
    "interest_percent": 3,
    "unspent_goes_to": "payer",
    "zones": {
      "north": {
        "rates": [
          {"kind": "house", "from": "2015-01-01", "per_home": 4000},
          {"kind": "row", "from": "2015-01-01", "per_home": 3000},
          {"kind": "flat", "from": "2015-01-01", "per_home": 1000}
        ]
      }
    }
  },
  "permits": {
    "oak": {
      "zone": "north",
      "developer": "Oak",
      "plans": {
        "2020-02-01": {
          "lot 1": {"kind": "row"},
          "lot 2": {"kind": "row"},
          "lot 3": {"kind": "house"}
        },
        "2020-06-01": {
          "lot 1": {"kind": "flat"},
          "lot 2": {"kind": "flat"},
          "lot 3": {"kind": "row"}
        }
      },
      "payments": {
        "R-1": {"date": "2020-01-15", "amount": 500, "bounced": "2020-02-01"},
        "R-2": {"date": "2020-02-01", "amount": 6500, "bounced": "2025-05-01"},
        "R-3": {
          "date": "2020-03-01",
          "amount": 7500,
          "refunded": [
            {"date": "2025-04-01", "reason": "unspent", "principal": 400},
            {"date": "2025-05-01", "reason": "overpaid", "principal": 5500}
          ]
        }
      }
    }
  }
}
