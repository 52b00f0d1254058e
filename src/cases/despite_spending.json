{
  "rules": {
    "years_to_spend": 5,
    "interest_percent": 3,
    "unspent_goes_to": "owner",
    "zones": {"north": {"rates": [{"kind": "house", "from": "2015-01-01", "per_home": 4000}]}}
  },
  "permits": {
    "oak": {
      "zone": "north",
      "developer": "Oak",
      "plans": {
        "2020-02-01": {"lot 1": {"kind": "house"}},
        "2021-02-01": {"lot 1": {"kind": "house"}, "lot 2": {"kind": "house"}}
      },
      "payments": {
        "R-1": {
          "date": "2020-02-01",
          "amount": 4000,
          "refunded": [
            {
              "date": "2025-03-01",
              "reason": "unspent",
              "principal": 4000,
              "home": "lot 1",
              "despite_spending": true
            }
          ]
        },
        "R-2": {"date": "2021-02-01", "amount": 4000}
      },
      "sales": {"lot 1": {"2021-01-01": "Ann"}}
    }
  },
  "projects": {
    "wing": {
      "zone": "north",
      "classrooms_added": 2,
      "spending": [{"date": "2022-01-01", "amount": 1500}]
    }
  }
}
