{
  "rules": {
    "years_to_spend": 5,
    "interest_percent": 3,
    "unspent_goes_to": "owner",
    "zones": {"north": {"rates": [{"kind": "house", "from": "2015-01-01", "per_home": 4000}]}}
  },
  "permits": {
    "oak": {
      "zone": "north",
      "developer": "Oak",
      "plans": {"2020-02-29": {"lot 1": {"kind": "house"}}},
      "payments": {"R-1": {"date": "2020-02-29", "amount": 4000}}
    }
  },
  "projects": {
    "wing": {
      "zone": "north",
      "classrooms_added": 2,
      "spending": [{"date": "2025-02-28", "amount": 1000}, {"date": "2025-03-01", "amount": 500}]
    }
  }
}
