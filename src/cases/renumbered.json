{
  "rules": {
    "years_to_spend": 5,
    "interest_percent": 3,
    "unspent_goes_to": "owner",
    "zones": {
      "north": {
        "rates": [{"kind": "house", "from": "2020-01-01", "per_home": 4000}, {"kind": "house", "from": "2022-01-01", "per_home": 6000}, {"kind": "flat", "from": "2020-01-01", "per_home": 2500}, {"kind": "flat", "from": "2022-01-01", "per_home": 3000}]
      }
    }
  },
  "permits": {
    "alder": {
      "zone": "north",
      "developer": "Alder Homes",
      "plans": {
        "2020-02-01": {"1": {"kind": "house"}, "2": {"kind": "flat"}},
        "2022-03-01": {"1A": {"kind": "house", "was": "1"}, "2A": {"kind": "house", "was": "2"}},
        "2025-06-01": {"1B": {"kind": "house", "was": "1A"}, "2A": {"kind": "house"}}
      },
      "payments": {
        "R-1": {
          "date": "2020-02-01",
          "amount": 6500,
          "homes": ["1B", "2"],
          "refunded": [{"date": "2025-03-01", "reason": "unspent", "principal": 1000, "home": "1A"}]
        }
      },
      "sales": {
        "1": {"2020-09-01": "Ben Ruiz"},
        "2": {"2020-10-01": "Ida Chen"},
        "2A": {"2023-05-01": "Omar Diaz"}
      }
    }
  }
}
