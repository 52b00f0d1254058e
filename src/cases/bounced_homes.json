{
  "rules": {
    "years_to_spend": 6,
    "interest_percent": 3,
    "unspent_goes_to": "owner",
    "zones": {
      "north": {
        "rates": [
          {"kind": "house", "from": "2015-01-01", "per_home": 4000},
          {"kind": "house", "from": "2020-04-01", "per_home": 6000}
        ]
      }
    }
  },
  "permits": {
    "oak": {
      "zone": "north",
      "developer": "Oak Homes",
      "plans": {
        "2020-03-01": {"lot 1": {"kind": "house"}},
        "2020-03-05": {"5 Oak St": {"kind": "house", "was": "lot 1"}}
      },
      "payments": {
        "R-4": {"date": "2020-03-09", "amount": 4000, "homes": ["5 Oak St", "lot 1"], "bounced": "2020-03-20"}
      }
    }
  }
}
