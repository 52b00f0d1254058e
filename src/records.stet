// What a district gives the library: its rules, permits, payments and projects. Each Map is by id,
// or by date, and its order doesn't matter.
import json { Json }
import time { Date }
import ./money { Dollars, Money }
import ./numbering { Numbering, Plans }
import ./problems { Problem }
import ./rates { Rate }
import ./receipts { Ground }

pub data Records {
  rules: Rules,
  permits: Map<Text, Permit> = Map(),
  projects: Map<Text, Project> = Map(),
}

pub Records is Json

pub type Years = Int where it >= 1, "must be at least 1"

pub type Percent = Decimal(4)
pub type InterestRate = Percent where it >= 0, "can't be negative"

// Who receives a fee that went unspent: the home's owner, or whoever paid it.
pub type Recipient = owner | payer

pub data Rules {
  years_to_spend: Years,
  interest_percent: InterestRate,  // For each year.
  unspent_goes_to: Recipient,
  zones: Map<Text, Zone>,
}

// Whether every refund of a payment goes to its payer.
pub fn Rules.is_all_payers(self) -> Bool { @unspent_goes_to is :payer }

pub data Zone { rates: List<Rate> }

// The earliest plan is the one that was permitted, and each later one amends it. Sales, payments
// and paid refunds may call a renumbered home by any of its ids.
pub data Permit {
  zone: Text,
  developer: Text,
  plans: Plans,
  payments: Map<Text, Payment> = Map(),
  sales: Map<Text, Map<Date, Text>> = Map(),  // For each home, who bought it on each day.
}

// The days on which its checks have bounced so far, in order.
pub fn Permit.bounces(self, as_of: Date) -> List<Date> {
  var days =
    @payments.filter_map((_, payment) => payment.bounced).filter(day => day <= as_of).sorted()
  days.dedup()
  days
}

pub data Payment {
  date: Date,
  amount: Money,
  payer: Text? = none,        // If it isn't the permit's developer.
  homes: List<Text>? = none,  // If it's marked, all that it may pay for, in order.
  refunded: List<PaidRefund> = [],
  bounced: Date? = none,  // When the bank returned it.
}

// From the day that it bounces, a payment counts as never made, and its overpaid refunds are owed
// back.
pub fn Payment.has_bounced(self, day: Date) -> Bool { @bounced is some(date) and date <= day }

// A refund that the district has paid, less its interest.
pub data PaidRefund {
  date: Date,
  reason: Ground,
  principal: Money,
  home: Text? = none,              // If it went to that home's owner.
  despite_spending: Bool = false,  // It went back as unspent, though the records say it was spent.
}

pub data Project {
  zone: Text,
  classrooms_added: Size,
  ruled_ineligible: Date? = none,
  spending: List<Expense> = [],
}

pub data Expense { date: Date, amount: Money }

// A deadline is the payment's anniversary, or February 28 if that year has no leap day.
pub spec fn Rules.is_deadline(self, deadline: Date, collected: Date) -> Bool {
  has_leap_day = deadline.year % 4 == 0 and (deadline.year % 100 != 0 or deadline.year % 400 == 0)
  is_moved = collected.month == 2 and collected.day == 29 and not has_leap_day
  deadline.year == collected.year + @years_to_spend
    and deadline.month == collected.month
    and deadline.day == if is_moved { 28 } else { collected.day }
}

// Whether the bank hasn't returned this payment by the end of a day.
pub spec fn Payment.is_good(self, day: Date) -> Bool {
  if @bounced is some(returned) { day < returned } else { true }
}

// What the district has paid back of this payment by the end of a day.
pub spec fn Payment.paid_back(self, day: Date) -> Dollars {
  @refunded.sum(paid => if paid.date <= day { paid.principal } else { 0 })
}

// What's owed back for this payment, if it has bounced, before any is taken off other refunds.
pub spec fn Payment.debt(self, day: Date) -> Dollars {
  if @is_good(day) { return 0 }
  @refunded.sum(paid => if paid.reason is :overpaid and paid.date <= day {
    paid.principal
  } else {
    0
  })
}

pub spec fn Permit.debt_of(self, payer: Str, day: Date) -> Dollars {
  @payments.values()
    .sum(check => if (check.payer else @developer) == payer { check.debt(day) } else { 0 })
}

pub spec fn Project.spent_on(self, day: Date) -> Dollars {
  @spending.sum(expense => if expense.date == day { expense.amount } else { 0 })
}

// The last day on which money that was collected on this day may be spent.
pub fn Rules.deadline(self, collected: Date) -> Date? {
  claim if result is some(deadline) { @is_deadline(deadline, collected) }
  claim (result is none) == (collected.year + @years_to_spend > 9999)

  collected.plus_months(try Int(@years_to_spend).checked_mul(12))
}

// Refuses records that name something that isn't there, or that could mean two things.
pub fn Records.validate(self) fails Problem {
  claim if succeeds {
    every _, permit in @permits { @rules.zones.has(permit.zone) }
  }

  claim if succeeds {
    every _, project in @projects { @rules.zones.has(project.zone) }
  }

  for id, zone in @rules.zones {
    var seen = Set<(Text, Date)>()
    for rate in zone.rates {
      if seen.has((rate.kind, rate.from)) {
        fail Problem { place: "zone {id}, {rate.kind} from {rate.from}", reason: :repeated_rate }
      }

      seen.add((rate.kind, rate.from))
    }
  }

  for id, permit in @permits {
    place = "permit {id}"
    if not @rules.zones.has(permit.zone) { fail Problem { place, reason: :unknown_zone } }
    if permit.plans.is_empty() { fail Problem { place, reason: :no_plan } }
    permit.validate() catch problem {
      fail Problem { ..problem, place: "{place}, {problem.place}" }
    }
  }

  for id, project in @projects {
    if not @rules.zones.has(project.zone) {
      fail Problem { place: "project {id}", reason: :unknown_zone }
    }
  }
}

fn Permit.has_home(self, id: Str) -> Bool { @plans.any((_, plan) => plan.has(id)) }

fn Permit.validate(self) fails Problem {
  numbering = Numbering.of(@plans)
  @check_sales(numbering)
  for id, payment in @payments {
    if payment.homes is some(homes) { @check_named(id, homes, numbering) }
    if payment.bounced is some(date) and date < payment.date {
      fail Problem { place: "payment {id}", reason: :bounce_too_early }
    }
  }
}

fn Permit.check_sales(self, numbering: Numbering) fails Problem {
  var sold_as = Map<(Text, Date), Text>()
  for home, sales in @sales {
    if not @has_home(home) {
      fail Problem { place: "sale of {home}", reason: :unknown_home }
    }

    if not numbering.is_renumbered(home) { continue }
    for date, _ in sales {
      other = sold_as.put((Text(numbering.first_id(home)), date), home) else continue
      fail Problem { place: "sale of {other} and sale of {home} on {date}", reason: :repeated_sale }
    }
  }
}

fn Permit.check_named(self, payment: Str, homes: [Text], numbering: Numbering) fails Problem {
  if homes.is_empty() {
    fail Problem { place: "payment {payment}", reason: :no_homes }
  }

  var named = Set<Text>()
  for home in homes {
    place = "payment {payment}, home {home}"
    if not @has_home(home) { fail Problem { place, reason: :unknown_home } }
    if named.has(numbering.first_id(home)) { fail Problem { place, reason: :repeated_home } }
    named.add(numbering.first_id(home))
  }
}
