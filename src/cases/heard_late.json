{
  "rules": {
    "years_to_spend": 5,
    "interest_percent": 3,
    "unspent_goes_to": "owner",
    "zones": {
      "north": {
        "rates": [
          {"kind": "house", "from": "2015-01-01", "per_home": 4000},
          {"kind": "row", "from": "2015-01-01", "per_home": 3000},
          {"kind": "flat", "from": "2015-01-01", "per_home": 1000}
        ]
      }
    }
  },
  "permits": {
    "oak": {
      "zone": "north",
      "developer": "Oak",
      "plans": {"2020-02-01": {"lot 1": {"kind": "house"}}},
      "payments": {
        "R-1": {"date": "2020-02-10", "amount": 4000, "bounced": "2020-02-20"},
        "R-2": {
          "date": "2020-02-20",
          "amount": 4000,
          "refunded": [{"date": "2020-02-22", "reason": "overpaid", "principal": 4000}]
        }
      }
    }
  }
}
