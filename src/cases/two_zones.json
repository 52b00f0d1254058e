{
  "rules": {
    "years_to_spend": 5,
    "interest_percent": 3,
    "unspent_goes_to": "owner",
    "zones": {
      "north": {"rates": [{"kind": "house", "from": "2015-01-01", "per_home": 4000}]},
      "south": {
        "rates": [
          {"kind": "house", "from": "2015-01-01", "per_home": 500, "per_square_foot": 2},
          {"kind": "house", "from": "2023-01-01", "per_home": 500, "per_square_foot": 3}
        ]
      }
    }
  },
  "permits": {
    "oak": {
      "zone": "north",
      "developer": "Oak",
      "plans": {"2020-02-01": {"lot 1": {"kind": "house"}}},
      "payments": {"R-1": {"date": "2020-02-01", "amount": 4000}},
      "sales": {"lot 1": {"2021-01-01": "Ann"}}
    },
    "elm": {
      "zone": "south",
      "developer": "Elm",
      "plans": {
        "2022-03-01": {"lot 1": {"kind": "house", "square_feet": 2000}},
        "2023-03-01": {"lot 1": {"kind": "house", "square_feet": 2400}}
      },
      "payments": {"R-2": {"date": "2022-03-01", "amount": 4500}}
    }
  },
  "projects": {
    "wing": {
      "zone": "north",
      "classrooms_added": 2,
      "spending": [{"date": "2021-01-01", "amount": 3000}],
      "ruled_ineligible": "2025-06-01"
    },
    "annex": {
      "zone": "south",
      "classrooms_added": 1,
      "spending": [{"date": "2022-09-01", "amount": 1500}]
    },
    "gym": {
      "zone": "south",
      "classrooms_added": 0,
      "spending": [{"date": "2022-06-01", "amount": 700}]
    }
  }
}
