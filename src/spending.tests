import ./helpers { day }
import ./records { Expense }

fn project(zone: Str, date: Str, amount: Money) -> Project {
  Project { zone, classrooms_added: 2, spending: [Expense { date: day(date), amount }] }
}

fn match_north(projects: [(Text, Project)], as_of: Str) -> Matching {
  collected = day("2020-01-01")
  fund = Fund { number: 7, zone: "north", collected, deadline: day("2025-01-01"), left: 100 }
  match_zone("north", Map.of_pairs(projects), [fund], day(as_of))
}

fn covered(matching: Matching) -> List<Text> {
  matching.covered.map(part => "{part.project} {part.amount}")
}

fn uncovered(matching: Matching) -> List<Text> {
  matching.uncovered.map(part => "{part.project} {part.amount} {part.reason.name}")
}

test "the zone's spending is matched by date and then by project, up to the day of the report" {
  matching = match_north(
    [
      ("a", project("north", "2022-01-01", 70)),
      ("c", project("north", "2021-01-01", 20)),
      ("b", project("north", "2021-01-01", 30)),
      ("later", project("north", "2022-01-02", 5)),
      ("elsewhere", project("south", "2020-06-01", 5)),
    ],
    "2022-01-01",
  )
  expect covered(matching) == ["b 30.00", "c 20.00", "a 50.00"]
  expect uncovered(matching) == ["a 20.00 no_fees"]
}

test "a ruling frees a project's money for later spending, from the day that it's made" {
  gym = Project { ..project("north", "2021-01-01", 90), ruled_ineligible: day("2026-01-01") }
  projects: List<(Text, Project)> = [("gym", gym), ("annex", project("north", "2022-01-01", 40))]
  expect covered(match_north(projects, "2025-12-31")) == ["gym 90.00", "annex 10.00"]
  expect covered(match_north(projects, "2026-01-01")) == ["annex 40.00"]
  expect uncovered(match_north(projects, "2026-01-01")) == ["gym 90.00 ruled_ineligible"]
}

test "a project that adds no classrooms uses no fees" {
  roof = Project { ..project("north", "2021-01-01", 90), classrooms_added: 0 }
  matching = match_north([("roof", roof)], "2022-01-01")
  expect covered(matching).is_empty() and uncovered(matching) == ["roof 90.00 no_classrooms"]
}
