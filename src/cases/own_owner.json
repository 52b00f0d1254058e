{
  "rules": {
    "years_to_spend": 5,
    "interest_percent": 3,
    "unspent_goes_to": "owner",
    "zones": {
      "north": {
        "rates": [{"kind": "house", "from": "2020-01-01", "per_home": 4000}, {"kind": "house", "from": "2022-01-01", "per_home": 6000}, {"kind": "flat", "from": "2020-01-01", "per_home": 2500}, {"kind": "flat", "from": "2022-01-01", "per_home": 3000}]
      }
    }
  },
  "permits": {
    "alder": {
      "zone": "north",
      "developer": "Alder Homes",
      "plans": {"2020-02-01": {"lot 2": {"kind": "house"}, "lot 10": {"kind": "house"}}},
      "payments": {
        "R-1": {"date": "2020-02-01", "amount": 4000, "homes": ["lot 2"]},
        "R-2": {"date": "2021-07-01", "amount": 4000, "homes": ["lot 10"]}
      },
      "sales": {"lot 2": {"2020-09-01": "Ben Ruiz"}, "lot 10": {"2021-12-01": "Ida Chen"}}
    }
  },
  "projects": {
    "wing": {
      "zone": "north",
      "classrooms_added": 2,
      "spending": [{"date": "2022-06-01", "amount": 1000}]
    }
  }
}
