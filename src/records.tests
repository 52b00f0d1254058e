import ./helpers { day, example, example_with }

test "a deadline is the anniversary, or the 28th for a leap day" {
  rules = example().rules
  expect rules.deadline(day("2020-03-01")) == day("2025-03-01")
  expect rules.deadline(day("2020-02-29")) == day("2025-02-28")
  expect Rules { ..rules, years_to_spend: 4 }.deadline(day("2020-02-29")) == day("2024-02-29")
  expect rules.deadline(day("9995-01-01")) is none
  expect Rules { ..rules, years_to_spend: Int.max_value() }.deadline(day("2020-03-01")) is none
}

test "records that are unclear or name what isn't there are refused" {
  example().validate()
  expect example_with(`"2023-01-01"`, `"2019-01-01"`).validate() fails Problem {
    place: "zone south, house from 2019-01-01",
    reason: :repeated_rate,
  }

  expect example_with(`"south": {`, `"east": {`).validate() fails Problem {
    place: "permit birch",
    reason: :unknown_zone,
  }

  expect example_with(`"lot 1": {"2021`, `"lot 9": {"2021`).validate() fails Problem {
    place: "permit alder, sale of lot 9",
    reason: :unknown_home,
  }

  var records = example()
  records.projects["pool"] = Project { zone: "west", classrooms_added: 1 }
  expect records.validate() fails Problem { place: "project pool", reason: :unknown_zone }
  records.permits["cedar"] = Permit { zone: "north", developer: "Cedar", plans: Map() }
  expect records.validate() fails Problem { place: "permit cedar", reason: :no_plan }
}

test "a bad number, a repeated id or a misspelled field isn't read" {
  (before, after) = each(
    ("6500", "-1"),
    ("6500", "6500.001"),
    ("2400", "0"),
    ("R-188", "R-101"),
    ("2022-06-01", "2020-03-01"),
    ("ruled_ineligible", "ruled_inelligible"),
  )
  expect example_with(before, after) fails json.Error { .. }
}
