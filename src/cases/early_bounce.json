{
  "rules": {
    "years_to_spend": 6,
    "interest_percent": 3,
    "unspent_goes_to": "owner",
    "zones": {
      "north": {
        "rates": [
          {"kind": "house", "from": "2015-01-01", "per_home": 4000},
          {"kind": "house", "from": "2020-04-01", "per_home": 6000}
        ]
      }
    }
  },
  "permits": {
    "oak": {
      "zone": "north",
      "developer": "Oak Homes",
      "plans": {"2020-03-01": {"lot 1": {"kind": "house"}, "lot 2": {"kind": "house"}}},
      "payments": {
        "R-1": {"date": "2020-03-02", "amount": 4000},
        "R-7": {"date": "2020-03-09", "amount": 4000, "bounced": "2020-03-08"}
      }
    }
  }
}
