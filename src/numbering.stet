// Which of a permit's ids are the same home, and what that home is called on a given day.
import time { Date }
import ./problems { Problem, Reason }
import ./rates { Design, SquareFeet }

// A home as a plan gives it. If the plan renumbers it, `was` is its id in the plan just before.
pub data PlannedHome { kind: Text, square_feet: SquareFeet? = none, was: Text? = none }

pub fn PlannedHome.design(self) -> Design { Design { kind: @kind, square_feet: @square_feet } }

// A permit's plans by date, each with all of its homes by id.
pub type Plans = Map<Date, Map<Text, PlannedHome>>

data NewId { id: Text, from: Date }

// This holds only the homes that were renumbered. Any other id stands for itself.
pub type Numbering {
  first_ids: Map<Text, Text> = Map(),       // By each new id.
  new_ids: Map<Text, List<NewId>> = Map(),  // By first id, with the earliest first.
}
  claim every id, first in @first_ids {
    not @first_ids.has(first)
      and @new_ids.get(first) is some(later)
      and later.any(new => new.id == id)
  }
  claim every first, later in @new_ids, new in later { @first_ids.get(new.id) == first }

spec fn Numbering.first(self, id: Str) -> Str {
  if @first_ids.get(id) is some(first) { first } else { id }
}

// The first id that these plans give to the home with this one.
spec fn first_in(plans: Plans, id: Str) -> Str {
  opaque
  if Numbering.of(plans) returns found { found.first(id) } else { id }
}

pub spec fn is_same_home(plans: Plans, one: Str, other: Str) -> Bool {
  first_in(plans, one) == first_in(plans, other)
}

pub spec fn Numbering.is_of(self, plans: Plans) -> Bool {
  every id: Text { first_in(plans, id) == @first(id) }
}

spec fn is_new_in(plans: Plans, id: Str) -> Bool {
  any _, plan in plans { plan.get(id)?.was is not none }
}

// Whether each home with a `was` is the home that had that id, and no two in the plan are one home.
spec fn Numbering.follows(self, plan: Map<Text, PlannedHome>) -> Bool {
  (every id, home in plan {
    if home.was is some(was) { @first(id) == @first(was) }
  }) and every one, _ in plan, other, _ in plan { one == other or @first(one) != @first(other) }
}

// Whether each renumbered home's first id is retired, and no home has two ids that aren't.
spec fn Numbering.agrees_with(self, used: Set<Text>, retired: Set<Text>) -> Bool {
  (every _, first in @first_ids { retired.has(first) })
    and (every id in retired { used.has(id) })
    and every one: Text, other: Text {
      one == other or retired.has(one) or retired.has(other) or @first(one) != @first(other)
    }
}

// Refuses plans in which an id could pass to another home.
pub fn Numbering.of(plans: Plans) -> Numbering fails Problem {
  // A `was` joins two ids, and nothing else does.
  claim if succeeds {
    every _, plan in plans { result.follows(plan) }
  }

  claim if succeeds {
    every id: Text { result.first(id) == id or is_new_in(plans, id) }
  }

  var numbering = Numbering {}
  if not plans.any((_, plan) => plan.any((_, home) => home.was is not none)) { return numbering }

  var used = Set<Text>(), retired = Set<Text>()
  dates = plans.keys().sorted()
  prove every date, _ in plans { dates.has(date) }
  for at, date in dates {
    invariant numbering.agrees_with(used, retired)
    invariant every id, _ in numbering.first_ids { used.has(id) and is_new_in(plans, id) }
    invariant every done in dates[..at] { numbering.follows(plans[done]) }
    invariant every done in dates[..at], id, home in plans[done] {
      used.has(id) and (if home.was is some(was) { used.has(was) })
    }

    spec before = numbering
    plan = plans[date]
    for id, home in plan {
      invariant numbering.agrees_with(used, retired)
      invariant every other, _ in numbering.first_ids {
        (used.has(other) or plan.has(other) and not _rest.has(other)) and is_new_in(plans, other)
      }

      invariant every other in used { numbering.first(other) == before.first(other) }
      invariant every other, done in plan {
        if not _rest.has(other) and done.was is some(was) {
          used.has(was) and numbering.first(other) == numbering.first(was)
        }
      }

      was = home.was else continue
      if at == 0 or not plans[dates[at - 1]].has(was) { fail plan_problem(date, id, :unknown_was) }
      if retired.has(was) { fail plan_problem(date, id, :repeated_was) }
      if used.has(id) { fail plan_problem(date, id, :id_was_used) }
      retired.add(was)
      numbering.renumber(was, id, date)
    }

    spec earlier = used
    prove every done in dates[..at] { numbering.follows(plans[done]) }
    for id, _ in plan {
      invariant every other in earlier { used.has(other) }
      invariant every other, _ in plan {
        _rest.has(other) or used.has(other) and not retired.has(other)
      }

      if retired.has(id) { fail plan_problem(date, id, :id_is_retired) }
      used.add(id)
    }

    prove numbering.follows(plan)
  }

  numbering
}

pub fn plan_problem(plan: Date, home: Str, reason: Reason) -> Problem {
  Problem { place: "plan of {plan}, home {home}", reason }
}

fn Numbering.renumber(edit self, was: Str, id: Str, from: Date) {
  require id != was and not @is_renumbered(id)
  claim every other: Text {
    @first_ids.get(other)
      == if other == id { Text((old self).first(was)) } else { (old @first_ids).get(other) }
  }

  first = Text(@first_id(was))
  @new_ids.get_or_insert(first, []).push(NewId { id, from })
  @first_ids[id] = first
}

// Two ids are the same home just if they have the same first id.
pub fn Numbering.first_id(self, id: Str) -> Str {
  if @first_ids.get(id) is some(first) { first } else { id }
}

pub fn Numbering.is_renumbered(self, id: Str) -> Bool { @first_ids.has(id) or @new_ids.has(id) }

// The id that a home has at the end of a day, given any of its ids.
pub fn Numbering.id_on(self, id: Str, day: Date) -> Str {
  claim @first(result) == @first(id)

  first = @first_id(id)
  later = @new_ids.get(first) else return first
  if later.last_where(new => new.from <= day) is some(latest) { latest.id } else { first }
}

// All of a home's ids, given any of them.
pub fn Numbering.ids_of(self, id: Str) -> List<Text> {
  claim every other: Text { result.has(other) == (@first(other) == @first(id)) }

  first = @first_id(id)
  var ids: List<Text> = [Text(first)]
  if @new_ids.get(first) is some(later) { ids.append(later.map(new => new.id)) }
  ids
}
