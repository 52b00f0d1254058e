{
  "rules": {
    "years_to_spend": 5,
    "interest_percent": 3,
    "unspent_goes_to": "owner",
    "zones": {
      "north": {
        "rates": [{"kind": "house", "from": "2020-01-01", "per_home": 4000}, {"kind": "house", "from": "2022-01-01", "per_home": 6000}, {"kind": "flat", "from": "2020-01-01", "per_home": 2500}, {"kind": "flat", "from": "2022-01-01", "per_home": 3000}]
      }
    }
  },
  "permits": {
    "alder": {
      "zone": "north",
      "developer": "Alder Homes",
      "plans": {
        "2020-02-01": {"lot 1": {"kind": "house"}},
        "2022-03-01": {
          "lot 1": {"kind": "house"},
          "lot 2": {"kind": "house"},
          "lot 3": {"kind": "flat"}
        }
      },
      "payments": {
        "R-1": {"date": "2020-02-01", "amount": 10000},
        "R-2": {
          "date": "2021-11-01",
          "amount": 5000,
          "homes": ["lot 3", "lot 2"],
          "payer": "First Bank"
        }
      },
      "sales": {"lot 2": {"2022-09-01": "Ben Ruiz"}, "lot 3": {"2022-10-01": "Ida Chen"}}
    }
  }
}
