{
  "rules": {
    "years_to_spend": 5,
    "interest_percent": 3,
    "unspent_goes_to": "owner",
    "zones": {
      "north": {"rates": [
        {"kind": "house", "from": "2019-01-01", "per_home": 4000},
        {"kind": "house", "from": "2022-01-01", "per_home": 6000},
        {"kind": "townhouse", "from": "2019-01-01", "per_home": 2500},
        {"kind": "townhouse", "from": "2022-01-01", "per_home": 3500}
      ]},
      "south": {"rates": [
        {"kind": "house", "from": "2019-01-01", "per_square_foot": 2.00},
        {"kind": "house", "from": "2023-01-01", "per_square_foot": 3.25}
      ]}
    }
  },
  "permits": {
    "alder": {
      "zone": "north",
      "developer": "Alder Homes",
      "plans": {
        "2020-03-01": {"lot 1": {"kind": "house"}, "lot 2": {"kind": "townhouse"}},
        "2022-06-01": {"lot 1": {"kind": "house"}, "lot 2": {"kind": "house"}, "lot 3": {"kind": "house"}}
      },
      "payments": {
        "R-101": {"date": "2020-03-01", "amount": 6500},
        "R-188": {"date": "2022-06-15", "amount": 7000}
      },
      "sales": {
        "lot 1": {"2021-02-01": "Ann Ito", "2024-07-01": "Ben Ruiz"}
      }
    },
    "birch": {
      "zone": "south",
      "developer": "Birch Builders",
      "plans": {
        "2022-09-01": {"lot 1": {"kind": "house", "square_feet": 2400}},
        "2024-02-01": {"lot 1": {"kind": "house", "square_feet": 2000}}
      },
      "payments": {
        "R-203": {"date": "2022-09-01", "amount": 4800, "payer": "First Bank"}
      }
    }
  },
  "projects": {
    "gym wing": {
      "zone": "north",
      "classrooms_added": 1,
      "ruled_ineligible": "2026-01-15",
      "spending": [{"date": "2021-05-01", "amount": 5000}]
    },
    "north annex": {
      "zone": "north",
      "classrooms_added": 4,
      "spending": [{"date": "2023-08-01", "amount": 3900}, {"date": "2025-08-01", "amount": 2000}]
    },
    "south portables": {
      "zone": "south",
      "classrooms_added": 2,
      "spending": [{"date": "2023-07-01", "amount": 4500}]
    }
  }
}
