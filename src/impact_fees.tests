import ./helpers { day, example, example_with, record, refusal }
import ./numbering { PlannedHome }
import ./records { PaidRefund }
import ./worlds { Bounces, Cents, DrawnBounce, Tick, World, date_of, with_bounces }

// Each payment's amounts that are spent, held and refunded.
fn standing(records: Records, as_of: Str) -> List<Text> {
  reconcile(records, day(as_of)).payments.map(line => {
    "{line.payment} {line.balance.spent} {line.balance.held} {line.balance.refunded}"
  })
}

test "money that was spent in time has to go back once its project is ruled ineligible" {
  expect standing(example(), "2026-01-14")[..2]
    == ["R-101 6500.00 0.00 0.00", "R-188 4400.00 2600.00 0.00"]
  expect standing(example(), "2026-01-15")[..2]
    == ["R-101 3900.00 0.00 2600.00", "R-188 2000.00 5000.00 0.00"]
}

test "spending is matched again when a redesign takes its money back" {
  expect standing(example(), "2024-01-31")[2] == "R-203 4500.00 300.00 0.00"
  expect standing(example(), "2024-02-01")[2] == "R-203 4000.00 0.00 800.00"
  expect reconcile(example(), day("2024-02-01")).uncovered.map(part => (part.project, part.amount))
    == [("south portables", 500)]
}

test "money is at risk through its deadline, and refunded the day after" {
  deadline = day("2027-06-15")
  expect reconcile(example(), deadline).at_risk
    == [AtRisk { zone: "north", deadline, days_left: 0, amount: 5000 }]
  expect reconcile(example(), day("2027-06-16")).at_risk.is_empty()
  expect standing(example(), "2027-06-16")[1] == "R-188 2000.00 0.00 5000.00"
}

test "each zone's next money at risk is listed, soonest first" {
  expect reconcile(example(), day("2023-01-01")).at_risk == [
    AtRisk { zone: "north", deadline: day("2025-03-01"), days_left: 790, amount: 1500 },
    AtRisk { zone: "south", deadline: day("2027-09-01"), days_left: 1704, amount: 4800 },
  ]
}

test "a problem names its permit" {
  today = day("2027-01-08")
  expect reconcile(example_with(`, "square_feet": 2000`, ""), today) fails Problem {
    place: "permit birch, plan of 2024-02-01, home lot 1",
    reason: :no_area,
  }

  expect reconcile(
    example_with(`"years_to_spend": 5`, `"years_to_spend": 8000`),
    today,
  ) fails Problem { place: "permit alder, payment R-101", reason: :deadline_too_far }
}

test "a zone's total that's too large is refused" {
  expect reconcile(example_with("6500", "92233720368547758.07"), day("2027-01-08")) fails Problem {
    place: "zone north",
    reason: :too_large,
  }
}

fn backwards<K: Key + Copy + Owned, V: Copy + Owned>(map: Map<K, V>) -> Map<K, V> {
  Map.of(map.entry_list().reversed(), entry => (entry.key, entry.value))
}

test "the order of the records doesn't matter" (world: World, now: Tick) {
  var records = world.records()
  for _, edit zone in records.rules.zones { zone.rates.reverse() }
  for _, edit permit in records.permits {
    for _, edit plan in permit.plans { plan = backwards(plan) }
    permit.plans = backwards(permit.plans)
    permit.payments = backwards(permit.payments)
    for _, edit sales in permit.sales { sales = backwards(sales) }
  }

  records.rules.zones = backwards(records.rules.zones)
  records.permits = backwards(records.permits)
  records.projects = backwards(records.projects)
  expect reconcile(records, date_of(now)) == reconcile(world.records(), date_of(now))
}

test "a district that pays each refund owes nothing, and never returns more than it took" (
  world: World,
) {
  var records = world.records(), paid = Map<(Text, Text), Int>()
  for tick in 0..=10 {
    date = date_of(tick)
    before = reconcile(records, date)
    for refund in before.refunds {
      pay(edit records, refund, date)
      paid.get_or_insert((refund.permit, refund.payment), 0) += refund.principal.units
    }

    for line in before.payments {
      expect (paid.get((line.permit, line.payment)) else 0)
        == (line.balance.collected - line.balance.spent - line.balance.held).units
    }

    expect reconcile(records, date) == Report { ..before, refunds: [], refunds_total: 0 }
  }
}

test "paying some of the listed refunds strikes out just those, and changes nothing else" (
  world: World,
  is_paid: [[Bool; 5]; 11],
) {
  var records = world.records()
  for tick in 0..=10 {
    date = date_of(tick)
    before = reconcile(records, date)
    var refunds = List<Refund>()
    for at, refund in before.refunds {
      if is_paid[tick][at % 5] { pay(edit records, refund, date) } else { refunds.push(refund) }
    }

    refunds_total = refunds.sum(refund => refund.total)
    expect reconcile(records, date) == Report { ..before, refunds, refunds_total }
  }
}

test "a listed overpayment may be paid on any later day, and then pays for no home" (
  world: World,
  waits: [Tick; 8],
) {
  pay_late(world, waits, Map())
}

test "a listed overpayment may be paid later, whatever checks have bounced" (
  world: World,
  waits: [Tick; 8],
  bounces: [DrawnBounce; 4],
) {
  pay_late(world, waits, world.bounces(bounces))
}

test "a listed overpayment may be paid before any bounce has been entered" (
  world: World,
  waits: [Tick; 8],
  bounces: [DrawnBounce; 4],
) {
  pay_late(world, waits, Map(), heard_late: world.bounces(bounces))
}

fn pay_late(world: World, waits: [Tick; 8], bounces: Bounces, heard_late: Bounces = Map()) {
  for listed_on in 0..=7 {
    var records = with_bounces(world.records(), bounces)
    listed = reconcile(records, date_of(listed_on)).refunds.filter(each => each.reason is :overpaid)
    for at, refund in listed { pay(edit records, refund, date_of(listed_on + waits[at])) }

    report = reconcile(with_bounces(records, heard_late), date_of(listed_on + 7))
    for id, _ in records.permits {
      collected =
        report.payments.filter(line => line.permit == id).sum(line => line.balance.collected)
      for_homes = report.fees.filter(fee => fee.permit == id).sum(fee => fee.amount - fee.unpaid)
      overpaid =
        (listed + report.refunds).filter(each => each.permit == id and each.reason is :overpaid)
      owed_back = report.owed_back.filter(debt => debt.permit == id).sum(debt => debt.amount)
      expect for_homes == collected - overpaid.sum(refund => refund.principal) + owed_back
    }
  }
}

test "an overpayment may be paid whenever its payer is owed that much, whatever it has had first" (
  drawn: World,
  first: [Cents; 8],
) {
  world = World { ..drawn, unspent_goes_to: :payer }
  date = date_of(10)
  var records = world.records()
  for at, refund in reconcile(records, date).refunds.filter(each => each.reason is :unspent) {
    principal = min(refund.principal, Dollars.units(first[at]))
    pay(edit records, Refund { ..refund, principal }, date)
  }

  before = reconcile(records, date)
  for listed_on in 0..=7 {
    for refund in reconcile(records, date_of(listed_on)).refunds {
      due = owed_from(before, refund)
      if refund.reason is :unspent or due == 0 { continue }
      principal = min(refund.principal, due)
      var changed = copy records
      pay(edit changed, Refund { ..refund, principal }, date)
      expect owed_from(reconcile(changed, date), refund) == due - principal
    }
  }
}

// The principal that a report lists from this refund's payment, for either reason.
fn owed_from(report: Report, refund: Refund) -> Money {
  report.refunds
    .filter(each => (each.permit, each.payment) == (refund.permit, refund.payment))
    .sum(each => each.principal)
}

// Records that a listed refund has been paid.
fn pay(edit records: Records, refund: Refund, date: Date) {
  Refund { reason, principal, home, .. } = refund
  record(edit records, refund.permit, refund.payment, PaidRefund { date, reason, principal, home })
}

test "nobody can be recorded as paid more unspent money than was listed" (drawn: World, now: Tick) {
  // No plan comes after a deadline, so no refund was ever larger than it is now.
  var plans = drawn.plans
  for edit plan in plans { plan.tick %= 3 }
  records = World { ..drawn, plans, unspent_goes_to: :owner }.records()
  date = date_of(now)
  report = reconcile(records, date)
  for line in report.payments {
    listed = report.refunds.filter(
      refund => (refund.permit, refund.payment, refund.reason)
        == (line.permit, line.payment, :unspent)
    )

    // One home's share may be rounded either way, so only its second cent is sure to be too much.
    var too_much: List<(Text?, Money)> = [(none, listed.sum(refund => refund.principal) + 0.01)]
    too_much.append(listed.map(refund => (refund.home, refund.principal + 0.02)))
    for (home, principal) in too_much {
      var changed = copy records
      record(edit changed, line.permit, line.payment, PaidRefund {
        date,
        reason: :unspent,
        principal,
        home,
      })

      expect refusal(changed, date)?.place
        == "permit {line.permit}, payment {line.payment}, refund of {date}"
    }
  }
}

test "paying one of several owners is refused if it doesn't say which" (world: World) {
  (records, date) = (world.records(), date_of(10))
  to_owners = reconcile(records, date).refunds.filter(refund => refund.home is not none)
  for group in to_owners.chunks_by(refund => (refund.permit[..], refund.payment[..])) {
    if group.size == 1 { continue }
    var changed = copy records
    pay(edit changed, Refund { ..group[0], home: none }, date)
    expect refusal(changed, date)?.place
      == "permit {group[0].permit}, payment {group[0].payment}, refund of {date}"
  }
}

// The next tests show rules in NOTES.md that the spec leaves open.

fn Records.replan(edit self, id: Str, date: Str, homes: [(Str, PlannedHome)]) {
  edit permit = @permits.get(id) else panic("it's in the example")
  permit.plans[day(date)] = Map.of(homes, ((home, design)) => (Text(home), design))
}

test "two lots that swap designs are amended one by one, so the permit pays more" {
  var records = example()
  (house, townhouse) = (PlannedHome { kind: "house" }, PlannedHome { kind: "townhouse" })
  records.replan("alder", "2022-06-01", [("lot 1", townhouse), ("lot 2", house)])
  fees = reconcile(records, day("2022-06-01")).fees.map(fee => fee.amount)
  expect fees == [2500, 2500 + 2500]
}

// The example, in which birch's 800 of overpaid money pays for an addition in 2025.
fn with_credit_used() -> Records {
  var records = example()
  records.replan("birch", "2025-01-01", [
    ("lot 1", PlannedHome { kind: "house", square_feet: 2400 }),
  ])
  records
}

test "overpaid money that pays for an addition covers spending from before the addition" {
  expect standing(with_credit_used(), "2024-12-31")[2] == "R-203 4000.00 0.00 800.00"
  expect standing(with_credit_used(), "2025-01-01")[2] == "R-203 4500.00 300.00 0.00"
}

test "spending is matched again if an overpayment goes back after it has paid for an addition" {
  var records = with_credit_used()
  date = day("2025-01-02")
  record(edit records, "birch", "R-203", PaidRefund { date, reason: :overpaid, principal: 800 })
  expect standing(records, "2025-01-02")[2] == "R-203 4000.00 0.00 800.00"
}

test "a lowered fee frees only what the district has beyond the new fee" {
  // Lot 1 paid 4,000, and 1,600 of it has gone back. Its new fee is 2,500.
  var records = example()
  paid = PaidRefund { date: day("2026-02-01"), reason: :unspent, principal: 1600, home: "lot 1" }
  record(edit records, "alder", "R-101", paid)
  (house, townhouse) = (PlannedHome { kind: "house" }, PlannedHome { kind: "townhouse" })
  records.replan("alder", "2026-03-01", [("lot 1", townhouse), ("lot 2", house), ("lot 3", house)])
  report = reconcile(records, day("2026-03-01"))
  expect report.fees.map(fee => (fee.amount, fee.unpaid))
    == [(2500, 0), (5000, 0), (6000, 1500), (4000, 0)]
  expect report.refunds.filter(refund => refund.permit == "alder").map(refund => refund.home)
    == ["lot 2"]
}
