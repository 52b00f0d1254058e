{
  "rules": {
    "years_to_spend": 5,
    "interest_percent": 3,
    "unspent_goes_to": "payer",
    "zones": {
      "north": {
        "rates": [
          {"kind": "house", "from": "2015-01-01", "per_home": 4000},
          {"kind": "row", "from": "2015-01-01", "per_home": 3000},
          {"kind": "flat", "from": "2015-01-01", "per_home": 1000}
        ]
      }
    }
  },
  "permits": {
    "oak": {
      "zone": "north",
      "developer": "Oak",
      "plans": {
        "2020-02-01": {"lot 1": {"kind": "house"}},
        "2025-01-20": {"lot 1": {"kind": "house"}, "lot 2": {"kind": "house"}}
      },
      "payments": {
        "R-1": {
          "date": "2020-02-01",
          "amount": 5000,
          "refunded": [
            {"date": "2025-03-01", "reason": "unspent", "principal": 1600},
            {"date": "2025-03-05", "reason": "overpaid", "principal": 1000}
          ]
        }
      }
    }
  },
  "projects": {
    "wing": {
      "zone": "north",
      "classrooms_added": 2,
      "spending": [{"date": "2021-01-01", "amount": 2400}]
    }
  }
}
