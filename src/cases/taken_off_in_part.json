{
  "rules": {
    "years_to_spend": 5,
    "interest_percent": 3,
    "unspent_goes_to": "owner",
    "zones": {
      "north": {
        "rates": [
          {"kind": "house", "from": "2015-01-01", "per_home": 4000},
          {"kind": "row", "from": "2015-01-01", "per_home": 3000},
          {"kind": "flat", "from": "2015-01-01", "per_home": 1000}
        ]
      }
    }
  },
  "permits": {
    "oak": {
      "zone": "north",
      "developer": "Oak",
      "plans": {"2020-02-01": {"lot 1": {"kind": "house"}}},
      "payments": {
        "R-1": {
          "date": "2020-03-02",
          "amount": 5000,
          "refunded": [{"date": "2020-03-10", "reason": "overpaid", "principal": 1000}],
          "bounced": "2020-03-20"
        },
        "R-2": {"date": "2020-04-02", "amount": 4600},
        "R-3": {"date": "2020-04-02", "amount": 500, "payer": "First Bank"}
      }
    }
  }
}
