{
  "rules": {
    "years_to_spend": 5,
    "interest_percent": 3,
    "unspent_goes_to": "owner",
    "zones": {"north": {"rates": [{"kind": "house", "from": "2015-01-01", "per_home": 4000}]}}
  },
  "permits": {
    "oak": {
      "zone": "north",
      "developer": "Oak",
      "plans": {"2020-02-01": {"lot 1": {"kind": "house"}}},
      "payments": {
        "R-3": {
          "date": "2020-03-02",
          "amount": 700,
          "bounced": "2020-03-15",
          "refunded": [{"date": "2020-03-10", "reason": "overpaid", "principal": 700}]
        },
        "R-2": {
          "date": "2020-03-02",
          "amount": 500,
          "bounced": "2020-03-20",
          "refunded": [{"date": "2020-03-10", "reason": "overpaid", "principal": 500}]
        },
        "R-1": {"date": "2020-02-01", "amount": 4000},
        "R-4": {"date": "2020-04-01", "amount": 200}
      }
    }
  }
}
