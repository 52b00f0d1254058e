// Decides which projects may use fees, and matches their spending to the money in their zones.
part proofs/spending

import time { Date }
import ./money { Dollars, Money }
import ./pools { Fund, Pool, may_use }
import ./records { Project }

pub table Shortfall | text: Str {
  no_classrooms     | "adds no classrooms"
  ruled_ineligible  | "ruled ineligible"
  no_fees           | "no fees were available"
}

// Spending that was covered by the fund with this number.
pub data Covered { project: Text, date: Date, fund: Size, amount: Money }

// Spending that the district has to pay for with other money.
pub data Uncovered { project: Text, date: Date, amount: Money, reason: Shortfall }

pub data Matching { covered: List<Covered> = [], uncovered: List<Uncovered> = [] }

data Outlay { project: Text, date: Date, amount: Money, bar: Shortfall? }

// A ruling bars all of a project's spending, including what came before it.
fn bar_to_fees(project: Project, as_of: Date) -> Shortfall? {
  if project.classrooms_added == 0 { return :no_classrooms }
  if project.ruled_ineligible is some(ruled) and ruled <= as_of { return :ruled_ineligible }
  none
}

pub spec fn is_eligible(projects: Map<Text, Project>, id: Str, zone: Str, as_of: Date) -> Bool {
  project = projects.get(id) else return false
  is_ruled_out = project.ruled_ineligible is some(ruled) and ruled <= as_of
  project.zone == zone and project.classrooms_added > 0 and not is_ruled_out
}

// What a project spent on a day, if it's in this zone and the day has come.
pub spec fn outlay_on(
  projects: Map<Text, Project>,
  id: Str,
  day: Date,
  zone: Str,
  as_of: Date,
) -> Dollars {
  if projects.get(id) is some(project) and project.zone == zone and day <= as_of {
    project.spent_on(day)
  } else {
    0
  }
}

spec fn total_on(outlays: [Outlay], project: Str, day: Date) -> Dollars {
  outlays.sum(each => if each.project == project and each.date == day { each.amount } else { 0 })
}

pub spec fn covered_on(covered: [Covered], project: Str, day: Date) -> Dollars {
  covered.sum(part => if part.project == project and part.date == day { part.amount } else { 0 })
}

pub spec fn uncovered_on(uncovered: [Uncovered], project: Str, day: Date) -> Dollars {
  uncovered.sum(part => if part.project == project and part.date == day { part.amount } else { 0 })
}

// What has been taken from a fund by the end of a day.
pub spec fn drawn_by(covered: [Covered], fund: Int, day: Date) -> Dollars {
  covered.sum(part => if part.fund == fund and part.date <= day { part.amount } else { 0 })
}

pub spec fn are_numbered_apart(funds: [Fund]) -> Bool { funds.all_distinct(fund => fund.number) }

// No fund is used on a day on which an older one that may be used isn't used up.
pub spec fn uses_oldest_first(covered: [Covered], funds: [Fund], zone: Str) -> Bool {
  every part in covered, used in funds, older in funds {
    if used.number == part.fund
        and older.collected < used.collected
        and may_use(older, zone, part.date) {
      drawn_by(covered, older.number, part.date) >= older.left
    }
  }
}

// Spending lacks fees only on a day on which every fund that may be used is used up.
pub spec fn falls_short_last(
  covered: [Covered],
  uncovered: [Uncovered],
  funds: [Fund],
  zone: Str,
) -> Bool {
  every gap in uncovered, fund in funds {
    if gap.reason is :no_fees and may_use(fund, zone, gap.date) {
      drawn_by(covered, fund.number, gap.date) >= fund.left
    }
  }
}

// A zone's spending up to this day, by date and then by project.
fn outlays(projects: Map<Text, Project>, zone: Str, as_of: Date) -> List<Outlay> {
  claim every outlay in result { is_sound(outlay, projects, zone, as_of) }
  claim every id: Text, day: Date {
    total_on(result, id, day) == outlay_on(projects, id, day, zone, as_of)
  }

  var found = List<Outlay>()
  for id, project in projects {
    invariant every outlay in found { is_sound(outlay, projects, zone, as_of) }
    invariant every other: Text, day: Date {
      total_on(found, other, day)
        == if _rest.has(other) { 0 } else { outlay_on(projects, other, day, zone, as_of) }
    }

    if project.zone != zone { continue }
    bar = bar_to_fees(project, as_of)
    spec earlier = found
    for at, expense in project.spending {
      invariant every outlay in found { is_sound(outlay, projects, zone, as_of) }
      invariant every other: Text, day: Date {
        total_on(found, other, day)
          == total_on(earlier, other, day)
            + if other == id and day <= as_of {
              project.spending[..at].sum(done => if done.date == day { done.amount } else { 0 })
            } else {
              0
            }
      }

      if expense.date > as_of { continue }
      found.push(Outlay { project: id, date: expense.date, amount: expense.amount, bar })
    }
  }

  found.sort_by(outlay => (outlay.date, outlay.project[..]))
  found
}

spec fn is_sound(outlay: Outlay, projects: Map<Text, Project>, zone: Str, as_of: Date) -> Bool {
  outlay.date <= as_of
    and projects.get(outlay.project)?.zone == zone
    and outlay.bar != :no_fees
    and (outlay.bar is none) == is_eligible(projects, outlay.project, zone, as_of)
}

pub fn match_zone(zone: Str, projects: Map<Text, Project>, funds: [Fund], as_of: Date) -> Matching {
  proved require are_numbered_apart(funds)

  // Fees go only to the zone's eligible projects, and only while they may be used.
  claim every part in result.covered {
    is_eligible(projects, part.project, zone, as_of) and part.date <= as_of
  }

  claim every part in result.covered {
    any fund in funds { fund.number == part.fund and may_use(fund, zone, part.date) }
  }

  // All of the zone's spending is listed, and an eligible project lacks nothing but fees.
  claim every id: Text, day: Date {
    covered_on(result.covered, id, day) + uncovered_on(result.uncovered, id, day)
      == outlay_on(projects, id, day, zone, as_of)
  }

  claim every gap in result.uncovered {
    projects.get(gap.project)?.zone == zone
      and (gap.reason is :no_fees) == is_eligible(projects, gap.project, zone, as_of)
  }

  claim uses_oldest_first(result.covered, funds, zone)
  claim falls_short_last(result.covered, result.uncovered, funds, zone)

  var pool = Pool.new(zone, funds), matching = Matching {}
  spec start = pool.funds
  prove are_numbered_apart(funds.filter(fund => fund.zone == zone))
  prove every fund in start { funds.has(fund) }
  spending = outlays(projects, zone, as_of)
  for at, Outlay { project, date, amount, bar } in spending {
    invariant pool.zone == zone and is_drawn_from(start, pool, matching.covered)

    // Later spending only draws more from a fund, so one that was used up stays used up.
    invariant uses_oldest_first(matching.covered, start, zone)

    // For the same reason, an expense that fell short still has no fund that it could have used.
    invariant falls_short_last(matching.covered, matching.uncovered, start, zone)

    invariant every id: Text, day: Date {
      covered_on(matching.covered, id, day) + uncovered_on(matching.uncovered, id, day)
        == total_on(spending[..at], id, day)
    }

    if bar is some(reason) {
      matching.uncovered.push(Uncovered { project, date, amount, reason })
      continue
    }

    spec earlier = matching.covered
    spec was = pool
    (parts, uncovered) = cover(edit pool, project, date, amount)
    spec added = parts
    matching.covered.append(parts)
    if uncovered > 0 {
      matching.uncovered.push(Uncovered { project, date, amount: uncovered, reason: :no_fees })
    }

    proof stays_oldest_first(start, was, pool, earlier, added)
    prove every fund in start, day: Date {
      drawn_by(earlier + added, fund.number, day) >= drawn_by(earlier, fund.number, day)
    }
  }

  matching
}

// Pays for one expense from the pool, and returns its parts and what they don't cover.
fn cover(edit pool: Pool, project: Str, date: Date, amount: Money) -> (List<Covered>, Money) {
  proved require are_numbered_apart(pool.funds)
  claim pool.today == date and is_next(old pool, pool, result.0)
  claim every part in result.0 { part.project == project }
  claim every id: Text, day: Date {
    covered_on(result.0, id, day)
      == if id == project and day == date { amount - result.1 } else { 0 }
  }

  claim if result.1 > 0 {
    every fund in pool.funds {
      if may_use(fund, pool.zone, date) { fund.left == 0 }
    }
  }

  found = pool.spend(date, amount)
  parts = found.draws.map(draw => Covered {
    project,
    date,
    fund: pool.funds[draw.position].number,
    amount: draw.amount,
  })

  (parts, found.uncovered)
}
