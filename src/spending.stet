// Decides which projects may use fees, and matches their spending to the money in their zones.
import time { Date }
import ./money { Money }
import ./pools { Fund, Pool, may_use }
import ./records { Project }

pub table Shortfall | text: Str {
  no_classrooms     | "adds no classrooms"
  ruled_ineligible  | "ruled ineligible"
  no_fees           | "no fees were available"
}

// Spending that was covered by the fund with this number.
pub data Covered { project: Text, date: Date, fund: Size, amount: Money }

// Spending that the district has to pay for with other money.
pub data Uncovered { project: Text, date: Date, amount: Money, reason: Shortfall }

pub data Matching { covered: List<Covered> = [], uncovered: List<Uncovered> = [] }

data Outlay { project: Text, date: Date, amount: Money, bar: Shortfall? }

// A ruling bars all of a project's spending, including what came before it.
fn bar_to_fees(project: Project, as_of: Date) -> Shortfall? {
  if project.classrooms_added == 0 { return :no_classrooms }
  if project.ruled_ineligible is some(ruled) and ruled <= as_of { return :ruled_ineligible }
  none
}

spec fn is_eligible(projects: Map<Text, Project>, id: Str, zone: Str, as_of: Date) -> Bool {
  project = projects.get(id) else return false
  is_ruled_out = project.ruled_ineligible is some(ruled) and ruled <= as_of
  project.zone == zone and project.classrooms_added > 0 and not is_ruled_out
}

// A zone's spending up to this day, by date and then by project.
fn outlays(projects: Map<Text, Project>, zone: Str, as_of: Date) -> List<Outlay> {
  claim every outlay in result {
    if outlay.bar is none { is_eligible(projects, outlay.project, zone, as_of) }
  }

  var found = List<Outlay>()
  for id, project in projects {
    if project.zone != zone { continue }
    bar = bar_to_fees(project, as_of)
    for expense in project.spending {
      if expense.date > as_of { continue }
      found.push(Outlay { project: id, date: expense.date, amount: expense.amount, bar })
    }
  }

  found.sort_by(outlay => (outlay.date, outlay.project[..]))
  found
}

pub fn match_zone(zone: Str, projects: Map<Text, Project>, funds: [Fund], as_of: Date) -> Matching {
  // Fees go only to the zone's eligible projects, and only while they may be used.
  claim every part in result.covered { is_eligible(projects, part.project, zone, as_of) }
  claim every part in result.covered {
    any fund in funds { fund.number == part.fund and may_use(fund, zone, part.date) }
  }

  var pool = Pool.new(zone, funds), matching = Matching {}
  for Outlay { project, date, amount, bar } in outlays(projects, zone, as_of) {
    if bar is some(reason) {
      matching.uncovered.push(Uncovered { project, date, amount, reason })
      continue
    }

    found = pool.spend(date, amount)
    for draw in found.draws {
      fund = pool.funds[draw.position].number
      matching.covered.push(Covered { project, date, fund, amount: draw.amount })
    }

    if found.uncovered > 0 {
      matching.uncovered.push(Uncovered {
        project,
        date,
        amount: found.uncovered,
        reason: :no_fees,
      })
    }
  }

  matching
}
