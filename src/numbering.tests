import ./helpers { day }

// One plan a year from 2020, with the latest listed first. "b<a" is a home b that was a.
fn plans(years: [Str]) -> Plans {
  var all: Plans = Map()
  for at, homes in reverse years {
    edit plan = all.get_or_insert(day("{2020 + at}-02-01"), Map())
    for home in homes.words() {
      (id, was) = home.cut('<')
      plan[id] = PlannedHome { kind: "house", was }
    }
  }

  all
}

test "a home has each of its ids from the day of the plan that gives it" {
  numbering = Numbering.of(plans(["a x", "b<a x", "b x", "c<b x"]))
  id = each("a", "b", "c")
  days = ["2019-01-01", "2021-01-31", "2021-02-01", "2023-01-31", "2023-02-01"]
  expect days.map(date => Text(numbering.id_on(id, day(date)))) == ["a", "a", "b", "b", "c"]
  expect numbering.ids_of(id) == ["a", "b", "c"] and numbering.ids_of("x") == ["x"]
}

test "a renumbered home may be removed, put back and renumbered again" {
  expect Numbering.of(plans(["a", "b<a", "", "b", "c<b"])).first_id("c") == "a"
}

test "an id can't pass to another home" {
  (years, year, home, reason) = each<(List<Str>, Int, Str, Reason)>(
    (["b<a"], 2020, "b", :unknown_was),
    (["a", "b<x"], 2021, "b", :unknown_was),
    (["a", "", "b<a"], 2022, "b", :unknown_was),
    (["a", "b<a", "b<a"], 2022, "b", :unknown_was),
    (["a", "b<a c<b"], 2021, "c", :unknown_was),
    (["a", "b<a c<a"], 2021, "c", :repeated_was),
    (["a", "a<a"], 2021, "a", :id_was_used),
    (["a b", "a<b b<a"], 2021, "a", :id_was_used),
    (["a b", "a", "b<a"], 2022, "b", :id_was_used),
    (["a", "b<a", "a<b"], 2022, "a", :id_was_used),
    (["a", "a b<a"], 2021, "a", :id_is_retired),
    (["a", "b<a a"], 2021, "a", :id_is_retired),
    (["a", "b<a", "", "a"], 2023, "a", :id_is_retired),
  )
  _ = Numbering.of(plans(years)) catch problem {
    expect problem == Problem { place: "plan of {year}-02-01, home {home}", reason }
    return
  }

  panic("the plans were accepted")
}
