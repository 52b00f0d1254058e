// Renumbers the homes of a generated district, for tests that compare its reports before and after.
import time { Date }
import ./numbering { PlannedHome }
import ./records { Permit, Records }
import ./reports { Report }
import ./worlds { OneOfThree, Tick, date_of }

// A new id begins with a letter, so that the homes' ids come in any order.
pub type Letter = a | b | c

// For each permit, home and tick, `letters` has the start of a new id, if the home is given one.
// The other records take turns with `picks`, to choose which of a home's ids they use.
pub data Replat { letters: [[[Letter?; 8]; 3]; 3], picks: [Tick; 5] }

// Each home of one permit, by its id in the world, with its id at each tick.
type Ids = Map<Text, List<Text>>

fn Replat.ids(self, number: OneOfThree, permit: Permit) -> Ids {
  var ids: Ids = Map()
  for home in 0..3 {
    var id = "{home}", was_there = false
    for tick in 0..8 {
      if permit.plans.get(date_of(tick)) is some(plan) {
        if was_there and plan.has("{home}") and @letters[number][home][tick] is some(letter) {
          id = "{letter.name} {home} {tick}"
        }

        was_there = plan.has("{home}")
      }

      ids.get_or_insert("{home}", []).push(id)
    }
  }

  ids
}

pub fn Replat.records(self, plain: Records) -> Records {
  var records = copy plain
  for number in 0..3 {
    edit permit = records.permits.get("{number}") else panic("a world has three permits")
    ids = @ids(number, permit)
    for tick in 1..8 {
      edit plan = permit.plans.get(date_of(tick)) else continue
      var homes = Map<Text, PlannedHome>()
      for home, planned in plan {
        (was, id) = (ids[home][tick - 1], ids[home][tick])
        homes[id] = PlannedHome { ..planned, was: if was == id { none } else { was } }
      }

      plan = homes
    }

    var turn = 0, sales = Map<Text, Map<Date, Text>>()
    for home, buyers in permit.sales {
      for date, buyer in buyers {
        sales.get_or_insert(@pick(ids[home], edit turn), Map())[date] = buyer
      }
    }

    permit.sales = sales
    for _, edit payment in permit.payments {
      if edit payment.homes is some(homes) {
        for edit home in homes { home = @pick(ids[home], edit turn) }
      }

      for edit paid in payment.refunded {
        if edit paid.home is some(home) { home = @pick(ids[home], edit turn) }
      }
    }
  }

  records
}

fn Replat.pick(self, ids: [Text], edit turn: Int) -> Text {
  turn += 1
  ids[@picks[turn % 5]]
}

// The report on the plain records, with only the ids changed.
pub fn Replat.report(self, plain: Records, take report: Report, now: Tick) -> Report {
  ids = Map.of([0, 1, 2], number => ("{number}", @ids(number, plain.permits["{number}"])))
  for edit each in report.extra_charges { each.home = ids[each.permit][each.home][now] }
  for edit each in report.reductions { each.home = ids[each.permit][each.home][now] }
  for edit each in report.fees { each.home = ids[each.permit][each.home][now] }
  for edit each in report.refunds {
    each.home = each.home.map(home => ids[each.permit][home][now])
  }

  for edit line in report.payments {
    for edit part in line.pays_for { part.home = ids[line.permit][part.home][now] }
    line.pays_for.sort_by(part => part.home[..])
  }

  report
}
