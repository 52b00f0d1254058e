// Checks the library against the slow model in model/, and on the refunds that the model pays.
import ./balances { Balance }
import ./helpers { record, refusal }
import ./impact_fees { reconcile }
import ./model/coins { Paid }
import ./model/expected { days_in_tick, first_unclear, pays_for, refunds_from, tally }
import ./model/history { DrawnRefund, has_bounced, is_good_by_vouching, run_model }
import ./money { Dollars }
import ./records { PaidRefund, Records }
import ./refunds { Refund }
import ./replats { Replat }
import ./reports { AtRisk, Report }
import ./shares { Part }
import ./worlds { Bounces, DrawnBounce, DrawnPayment, DrawnPlan, Tick, World, date_of }
import ./worlds { with_bounces, without_bounced, zone_of }

fn Balance.cents(self) -> List<Int> {
  [@collected, @spent, @held, @refunded].map(each => each.units)
}

fn records_with(world: World, paid: [Paid]) -> Records {
  var records = world.records()
  for each in paid {
    record(edit records, "{each.payment.permit}", "{each.payment.number}", each.refund)
  }

  records
}

test "a paid refund is refused if it's a cent more than was there" (
  world: World,
  paid_back: [DrawnRefund; 6],
) {
  check_a_cent_more(world, paid_back, Map())
}

test "a refund of a cent too much is refused after checks have bounced, too" (
  world: World,
  paid_back: [DrawnRefund; 12],
  bounces: [DrawnBounce; 3],
) {
  check_a_cent_more(world, paid_back, world.bounces(bounces))
}

fn check_a_cent_more(world: World, paid_back: [DrawnRefund], bounces: Bounces) {
  var paid = run_model(world, paid_back, 7, bounces).paid
  last = paid.pop() else return
  refund = PaidRefund { ..last.refund, principal: Dollars.units(last.most + 1) }
  paid.push(Paid { ..last, refund })
  records = with_bounces(records_with(world, paid), bounces)
  model = run_model(world, paid_back, last.tick, bounces)
  if model.is_undone { return }

  // Whatever is accepted without the bounced checks is accepted with them.
  if bounces.any((_, tick) => tick <= last.tick)
      and refusal(without_bounced(records, last.tick), refund.date) is none {
    return
  }

  // With nothing carried over, a payer's late refund may have left this home the cent.
  if model.is_all_payers
      and refund.reason is :unspent
      and is_good_by_vouching(world, paid, last.tick, bounces, last.payment.permit) {
    expect refusal(records, refund.date) is none
    return
  }

  // A fault in an earlier zone is found first.
  expected = if first_unclear(model, world, last.tick) is some(other)
      and zone_of(other.payment.permit) < zone_of(last.payment.permit) {
    other.problem(:needs_home)
  } else {
    last.problem(:refund_too_large)
  }

  expect refusal(records, refund.date) == expected
}

test "the report agrees with the model" (world: World, paid_back: [DrawnRefund; 6], now: Tick) {
  check_report(world, paid_back, now, Map())
}

test "the report agrees with the model when checks bounce" (
  world: World,
  paid_back: [DrawnRefund; 12],
  bounces: [DrawnBounce; 3],
) {
  for now in 0..8 { check_report(world, paid_back, now, world.bounces(bounces)) }
}

// One permit has all the plans and payments. Three early payments have all the refunds, most of
// them after the deadline, so that overpaid and unspent ones often meet.
test "with many refunds from one payment, the model agrees and a cent more is refused" (
  drawn: World,
  drawn_refunds: [DrawnRefund; 12],
  drawn_bounces: [DrawnBounce?; 2],
) {
  var world = drawn, paid_back = drawn_refunds
  for at, edit plan in world.plans { plan = DrawnPlan { ..plan, permit: 0, tick: at } }
  for at, edit payment in world.payments {
    payment.permit = 0
    if at < 3 {
      payment = DrawnPayment { ..payment, tick: payment.tick % 2, cents: 15 - payment.cents }
    } else if at > 3 {
      payment.cents = 0
    }
  }

  for edit refund in paid_back {
    refund = DrawnRefund {
      ..refund,
      payment: refund.payment % 3,
      wait: 3 + refund.wait % 4,
      cents: 1 + refund.cents % 6,
    }
  }

  bounces = world.bounces(drawn_bounces.filter_map(each => each))
  for now in 3..8 { check_report(world, paid_back, now, bounces) }
  check_a_cent_more(world, paid_back, bounces)
}

fn check_report(world: World, paid_back: [DrawnRefund], now: Tick, bounces: Bounces) {
  // The records have the refunds that will be paid later, too.
  records = with_bounces(records_with(world, run_model(world, paid_back, 7, bounces).paid), bounces)
  model = run_model(world, paid_back, now, bounces)
  if model.is_undone { return }  // The test of checks that were never made has these.
  unclear = first_unclear(model, world, now).map(paid => paid.problem(:needs_home))
  report = reconcile(records, date_of(now)) catch problem {
    expect unclear == problem
    return
  }

  expect unclear is none

  fees = model.houses
    .sorted_by(house => house.permit)
    .map(house => ("{house.permit}", "{house.home}", house.charges.size, house.unpaid(model.coins)))
  expect report.fees.map(fee => (fee.permit, fee.home, fee.amount.units, fee.unpaid.units)) == fees
  expect report.extra_charges == model.extra_charges.sorted_by(change => change.permit[..])
  expect report.reductions == model.reductions.sorted_by(change => change.permit[..])

  expect report.matches == model.matches and report.uncovered == model.uncovered

  var lines = List<(Text, List<Int>, List<Part>)>(), refunds = List<Refund>()
  for permit in 0..3 {
    for payment in world.oldest_first(permit) {
      tick = world.payment(payment).tick
      if tick > now or has_bounced(bounces, payment, now) { continue }
      heading = "{zone_of(permit)} {permit} {payment.number} {date_of(tick)} {date_of(tick + 2)}"
      coins = model.coins_of(payment)
      lines.push((heading, tally(coins, now), pays_for(coins)))
      refunds.append(refunds_from(model, world, payment, now))
    }
  }

  expect lines == report.payments.map(line => {
    heading = "{line.zone} {line.permit} {line.payment} {line.date} {line.deadline}"
    (heading, line.balance.cents(), line.pays_for)
  })

  expect report.refunds == refunds and report.refunds_total == refunds.sum(refund => refund.total)

  expect report.owed_back == model.owed_back

  var risks = List<AtRisk>()
  expect report.zones.map(line => line.zone) == ["0", "1"]
  for zone in 0..2 {
    coins = model.coins.filter(coin => zone_of(coin.payment.permit) == zone)
    expect report.zones[zone].balance.cents() == tally(coins, now)

    held = coins.filter(coin => coin.is_held(now))
    oldest = held.first() else continue
    risks.push(AtRisk {
      zone: "{zone}",
      deadline: date_of(oldest.tick + 2),
      days_left: days_in_tick[now..oldest.tick + 2].sum(),
      amount: Dollars.units(held.count(coin => coin.tick == oldest.tick)),
    })
  }

  expect report.at_risk == risks.sorted_by(risk => risk.deadline)
}

test "a report is as if a check had never bounced, and then as if it had never been made" (
  world: World,
  paid_back: [DrawnRefund; 12],
  drawn: [DrawnBounce; 3],
  is_paid_regardless: Bool,
) {
  bounces = world.bounces(drawn)
  paid = run_model(world, paid_back, 7, if is_paid_regardless { Map() } else { bounces }).paid
  records = with_bounces(records_with(world, paid), bounces)
  for now in 0..8 {
    plain = without_bounced(records, now)
    if refusal(plain, date_of(now)) is some(problem) {
      // Only an overpaid refund is let off, and only by a bounce in its own permit.
      is_let_off = paid.any(each => {
        each.refund.reason is :overpaid
          and problem == each.problem(:refund_too_large)
          and bounces.any((check, tick) => check.permit == each.payment.permit and tick <= now)
      })

      expect is_let_off or refusal(records, date_of(now)) is not none
    } else {
      debts = paid.filter(each => {
        each.refund.reason is :overpaid
          and each.tick <= now
          and has_bounced(bounces, each.payment, now)
      })

      debtors = debts.map(each => {
        permit = records.permits["{each.payment.permit}"]
        (
          "{each.payment.permit}",
          permit.payments["{each.payment.number}"].payer else permit.developer,
        )
      })

      expect without_debts(reconcile(records, date_of(now)), debtors)
        == without_debts(reconcile(plain, date_of(now)), debtors)
    }
  }
}

test "entering bounces never gets an overpaid refund refused" (
  world: World,
  paid_back: [DrawnRefund; 12],
  bounces: [DrawnBounce; 3],
) {
  paid = run_model(world, paid_back, 7).paid
  records = with_bounces(records_with(world, paid), world.bounces(bounces))
  for now in 0..8 {
    problem = refusal(records, date_of(now))
    expect problem is none or paid.any(each => {
      each.refund.reason is :unspent and problem == problem.map(found => each.problem(found.reason))
    })
  }
}

// Leaves out what these payers owe back on these permits, and their overpaid refunds there.
fn without_debts(take report: Report, debtors: [(Text, Text)]) -> Report {
  for refund in report.refunds {
    if refund.reason is :overpaid and debtors.has((refund.permit, refund.recipient)) {
      report.refunds_total -= refund.total
    }
  }

  report.refunds.retain(
    each => each.reason is :unspent or not debtors.has((each.permit, each.recipient))
  )
  report.owed_back.retain(debt => not debtors.has((debt.permit, debt.payer)))
  report
}

test "renumbering homes changes only the ids that are shown" (
  world: World,
  paid_back: [DrawnRefund; 6],
  is_despite_spending: Bool,
  replat: Replat,
) {
  var paid = run_model(world, paid_back, 7).paid
  for edit each in paid { each.refund.despite_spending = is_despite_spending }
  plain = records_with(world, paid)
  renumbered = replat.records(plain)
  for now in 0..8 {
    expect refusal(renumbered, date_of(now)) == refusal(plain, date_of(now))
    report = reconcile(plain, date_of(now)) catch _ { continue }
    expect reconcile(renumbered, date_of(now)) == replat.report(plain, report, now)
  }
}
