// Which of a permit's ids are the same home, and what that home is called on a given day.
import time { Date }
import ./problems { Problem, Reason }
import ./rates { Design, SquareFeet }

// A home as a plan gives it. If the plan renumbers it, `was` is its id in the plan just before.
pub data PlannedHome { kind: Text, square_feet: SquareFeet? = none, was: Text? = none }

pub fn PlannedHome.design(self) -> Design { Design { kind: @kind, square_feet: @square_feet } }

// A permit's plans by date, each with all of its homes by id.
pub type Plans = Map<Date, Map<Text, PlannedHome>>

data NewId { id: Text, from: Date }

// This holds only the homes that were renumbered. Any other id stands for itself.
pub type Numbering {
  first_ids: Map<Text, Text> = Map(),       // By each new id.
  new_ids: Map<Text, List<NewId>> = Map(),  // By first id, with the earliest first.
}
  claim every id, first in @first_ids {
    not @first_ids.has(first)
      and @new_ids.get(first) is some(later)
      and later.any(new => new.id == id)
  }
  claim every first, later in @new_ids, new in later { @first_ids.get(new.id) == first }

// Whether these plans give two ids to the same home.
pub spec fn is_same_home(plans: Plans, one: Str, other: Str) -> Bool {
  Numbering.of(plans) returns found and found.first_id(one) == found.first_id(other)
}

pub spec fn Numbering.is_of(self, plans: Plans) -> Bool {
  every one: Text, other: Text {
    is_same_home(plans, one, other) == (@first_id(one) == @first_id(other))
  }
}

// Refuses plans in which an id could pass to another home.
pub fn Numbering.of(plans: Plans) -> Numbering fails Problem {
  var numbering = Numbering {}
  if not plans.any((_, plan) => plan.any((_, home) => home.was is not none)) { return numbering }

  var used = Set<Text>(), retired = Set<Text>()
  dates = plans.keys().sorted()
  for at, date in dates {
    for id, home in plans[date] {
      was = home.was else continue
      if at == 0 or not plans[dates[at - 1]].has(was) { fail plan_problem(date, id, :unknown_was) }
      if retired.has(was) { fail plan_problem(date, id, :repeated_was) }
      if used.has(id) { fail plan_problem(date, id, :id_was_used) }
      retired.add(was)
      numbering.renumber(was, id, date)
    }

    for id, _ in plans[date] {
      if retired.has(id) { fail plan_problem(date, id, :id_is_retired) }
      used.add(id)
    }
  }

  numbering
}

pub fn plan_problem(plan: Date, home: Str, reason: Reason) -> Problem {
  Problem { place: "plan of {plan}, home {home}", reason }
}

fn Numbering.renumber(edit self, was: Str, id: Str, from: Date) {
  require id != was and not @is_renumbered(id)

  first = Text(@first_id(was))
  @new_ids.get_or_insert(first, []).push(NewId { id, from })
  @first_ids[id] = first
}

// Two ids are the same home just if they have the same first id.
pub fn Numbering.first_id(self, id: Str) -> Str {
  if @first_ids.get(id) is some(first) { first } else { id }
}

pub fn Numbering.is_renumbered(self, id: Str) -> Bool { @first_ids.has(id) or @new_ids.has(id) }

// The id that a home has at the end of a day, given any of its ids.
pub fn Numbering.id_on(self, id: Str, day: Date) -> Str {
  claim @first_id(result) == @first_id(id)

  first = @first_id(id)
  later = @new_ids.get(first) else return first
  if later.last_where(new => new.from <= day) is some(latest) { latest.id } else { first }
}

// All of a home's ids, given any of them.
pub fn Numbering.ids_of(self, id: Str) -> List<Text> {
  claim every other: Text { result.has(other) == (@first_id(other) == @first_id(id)) }

  first = @first_id(id)
  var ids: List<Text> = [Text(first)]
  if @new_ids.get(first) is some(later) { ids.append(later.map(new => new.id)) }
  ids
}
