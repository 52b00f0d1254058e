// Small, busy districts for generated tests. Time moves in ticks of six months, and a deadline is
// two ticks after its payment. Permits and projects 0 and 1 are in zone 0, and number 2 is in
// zone 1.
import time { Date }
import ./helpers { day }
import ./money { Dollars }
import ./rates { Design, Rate }
import ./records { Expense, Payment, Permit, Project, Records, Rules, Zone }

pub type Tick = Int where 0 <= it <= 7
pub type OneOfThree = Int where 0 <= it <= 2
pub type Area = Int where 0 <= it <= 3  // A home with an area of 0 isn't in the plan.
pub type Cents = Int where 0 <= it <= 15

pub data DrawnPlan { permit: OneOfThree, tick: Tick, areas: [Area; 3] }
pub data DrawnSum { to: OneOfThree, tick: Tick, cents: Cents }

// Of two plans for the same permit and tick, the later one is used.
pub data World {
  plans: [DrawnPlan; 8],
  payments: [DrawnSum; 8],
  expenses: [DrawnSum; 5],
  rulings: [Tick?; 3],
}

pub const cents_per_foot = [[2, 2, 3, 3, 1, 4, 4, 5], [1, 3, 3, 2, 2, 2, 6, 6]]

pub fn zone_of(number: OneOfThree) -> Int { number / 2 }

pub fn date_of(tick: Int) -> Date {
  day("2020-01-15").plus_months(tick * 6) else panic("a tick is small")
}

pub fn World.records(self) -> Records {
  var zones = Map<Text, Zone>()
  for zone, prices in cents_per_foot {
    zones["{zone}"] = Zone {
      rates: List.filled_by(8, tick => Rate {
        kind: "house",
        from: date_of(tick),
        per_square_foot: Dollars.units(prices[tick]),
      }),
    }
  }

  var records = Records {
    rules: Rules { years_to_spend: 1, interest_percent: 50, unspent_goes_to: :owner, zones },
  }

  for number in 0..3 {
    records.permits["{number}"] = @permit(number)
    spending = @expenses
      .filter(expense => expense.to == number)
      .map(expense => Expense { date: date_of(expense.tick), amount: Dollars.units(expense.cents) })
    records.projects["{number}"] = Project {
      zone: "{zone_of(number)}",
      classrooms_added: 1,
      ruled_ineligible: @rulings[number].map(tick => date_of(tick)),
      spending,
    }
  }

  records
}

fn World.permit(self, number: OneOfThree) -> Permit {
  var permit = Permit { zone: "{zone_of(number)}", developer: "builder {number}", plans: Map() }
  permit.plans[date_of(0)] = Map()
  for drawn in @plans.filter(plan => plan.permit == number) {
    var plan = Map<Text, Design>()
    for home, area in drawn.areas {
      if area > 0 { plan["{home}"] = Design { kind: "house", square_feet: area } }
    }

    permit.plans[date_of(drawn.tick)] = plan
  }

  for id, drawn in @payments {
    if drawn.to != number { continue }
    permit.payments["{id}"] = Payment {
      date: date_of(drawn.tick),
      amount: Dollars.units(drawn.cents),
    }
  }

  permit
}
