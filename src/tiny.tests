// A district with one permit, for tests that follow a few plans and payments.
import time { Date }
import ./helpers { day, record }
import ./impact_fees { reconcile }
import ./money { Money }
import ./numbering { PlannedHome }
import ./problems { Problem }
import ./rates { Rate }
import ./records { Expense, PaidRefund, Payment, Permit, Project, Records, Rules, Zone }

// No test's records count on the first of these days, and all of them do on the second.
pub const before_all = Date { year: 2000, month: 1, day: 1 }
pub const after_all = Date { year: 2030, month: 1, day: 1 }

// A house costs 4,000 and a flat 1,000 from 2020, and each of `later` is a rate from its year.
pub fn district(later: [(Str, Int, Money)] = []) -> Records {
  first: List<(Str, Int, Money)> = [("house", 2020, 4000), ("flat", 2020, 1000)]
  rates = (first + later).map(((kind, year, per_home)) => Rate {
    kind,
    from: day("{year}-01-01"),
    per_home,
  })

  var records = Records {
    rules: Rules { years_to_spend: 5, interest_percent: 3, unspent_goes_to: :owner, zones: Map() },
  }

  records.rules.zones["north"] = Zone { rates }
  records.permits["alder"] = Permit { zone: "north", developer: "Alder Homes", plans: Map() }
  records
}

// Gives each lot's kind, from lot 1 on. A lot with no kind isn't in the plan.
pub fn plan(edit records: Records, date: Str, kinds: [Str]) {
  edit permit = records.permits.get("alder") else panic("it's the district's permit")
  edit homes = permit.plans.get_or_insert(day(date), Map())
  for at, kind in kinds {
    if not kind.is_empty() { homes["lot {at + 1}"] = PlannedHome { kind } }
  }
}

pub fn pay(edit records: Records, id: Str, date: Str, amount: Money) {
  edit permit = records.permits.get("alder") else panic("it's the district's permit")
  permit.payments[id] = Payment { date: day(date), amount }
}

pub fn pay_for(edit records: Records, id: Str, date: Str, amount: Money, homes: [Str]) {
  edit permit = records.permits.get("alder") else panic("it's the district's permit")
  permit.payments[id] = Payment { date: day(date), amount, homes: homes.map(home => Text(home)) }
}

pub fn pay_back(edit records: Records, id: Str, date: Str, principal: Money) {
  record(edit records, "alder", id, PaidRefund { date: day(date), reason: :overpaid, principal })
}

pub fn return_unspent(edit records: Records, id: Str, date: Str, principal: Money, home: Text?) {
  paid = PaidRefund { date: day(date), reason: :unspent, principal, home }
  record(edit records, "alder", id, paid)
}

// Adds an annex, which is the district's one project, and has one expense.
pub fn spend(edit records: Records, date: Str, amount: Money) {
  spending: List<Expense> = [Expense { date: day(date), amount }]
  records.projects["annex"] = Project { zone: "north", classrooms_added: 2, spending }
}

pub fn bounce(edit records: Records, id: Str, date: Str) {
  edit permit = records.permits.get("alder") else panic("it's the district's permit")
  edit payment = permit.payments.get(id) else panic("the test made this payment")
  payment.bounced = day(date)
}

// What the report lists, with a line for each item.
pub fn outline(records: Records, as_of: Str) -> List<Text> {
  report = reconcile(records, day(as_of))
  unpaid = report.fees.filter(fee => fee.unpaid > 0)
  report.extra_charges.map(each => "{each.home} raised on {each.date} by {each.amount}")
    + report.reductions.map(each => "{each.home} lowered on {each.date} by {each.amount}")
    + unpaid.map(fee => "{fee.home} owes {fee.unpaid} of {fee.amount}")
    + report.refunds.map(
      each => "{each.payment} {each.reason.name} {each.principal} + {each.interest}"
    )
    + report.owed_back.map(each => "{each.payer} owes back {each.amount} of {each.payment}")
    + report.uncovered.map(each => "{each.project} lacks {each.amount}")
    + report.payments.map(line => {
      "{line.payment} spent {line.balance.spent}, held {line.balance.held}, refunded {line.balance.refunded}"
    })
}

// Each payment's part in each home's fee.
pub fn who_paid(records: Records, as_of: Str) -> List<Text> {
  reconcile(records, day(as_of)).payments
    .flat_map(line => line.pays_for.map(part => "{line.payment} {part.home} {part.amount}"))
}

pub fn unpaid(records: Records, as_of: Str) -> List<Text> {
  outline(records, as_of).filter(line => line.contains(" owes "))
}

// The problem with a paid refund that's for more than was there.
pub fn too_large(id: Str, date: Str) -> Problem {
  Problem { place: "permit alder, payment {id}, refund of {date}", reason: :refund_too_large }
}

// Adds a plan that's the latest one with a lot renumbered, and of this kind.
pub fn renumber(edit records: Records, date: Str, was: Str, id: Str, kind: Str) {
  edit permit = records.permits.get("alder") else panic("it's the district's permit")
  latest = permit.plans.keys().max() else panic("the test gave it a plan")
  var homes = copy permit.plans[latest]
  for _, edit home in homes { home.was = none }
  homes.swap_remove(was)
  homes[id] = PlannedHome { kind, was: Text(was) }
  permit.plans[day(date)] = homes
}
