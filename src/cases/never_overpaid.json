{
  "rules": {
    "years_to_spend": 5,
    "interest_percent": 3,
    "unspent_goes_to": "owner",
    "zones": {"north": {"rates": [{"kind": "house", "from": "2015-01-01", "per_home": 4000}]}}
  },
  "permits": {
    "oak": {
      "zone": "north",
      "developer": "Oak",
      "plans": {"2020-02-01": {"lot 1": {"kind": "house"}}},
      "payments": {
        "R-1": {
          "date": "2020-02-01",
          "amount": 5500,
          "refunded": [
            {"date": "2020-03-01", "reason": "overpaid", "principal": 1500},
            {"date": "2020-06-01", "reason": "overpaid", "principal": 300},
            {"date": "2025-03-01", "reason": "unspent", "principal": 800, "home": "lot 1"}
          ]
        },
        "R-2": {"date": "2020-02-10", "amount": 1000, "bounced": "2020-02-20"}
      }
    }
  }
}
