// School impact fees: recalculates what developers owe, matches a district's spending to the oldest
// money, and finds what has to go back. This is the module that callers import.
part proofs/impact_fees

import time { Date }
import ./balances { Balance }
import ./bounces { history_of }
import ./guarantees { due_from, listed_from, recovered }
import ./guarantees { is_next_risk, is_rightful, is_used_up, matched_on, owed, spent_by }
import ./money { Dollars, Money }
import ./numbering { Numbering }
import ./owed_back { OwedBack, is_debt, owed_by, set_off, taken_from }
import ./paid_refunds { ZoneBounces, check_owners_are_known, check_was_owed, check_was_unspent }
import ./permits { is_collected, is_recorded, paid_back }
import ./pools { Fund, may_use }
import ./problems { Problem }
import ./receipts { Ground, Receipt }
import ./records { Records }
import ./refunds { Refund, refunds_due }
import ./reports { AtRisk, Fee, Match, PaymentBalance, Report, ZoneBalance }
import ./shares { Part }
import ./spending { covered_on, drawn_by, is_eligible, match_zone, outlay_on, uncovered_on }

// A payment in the zone that's being worked on.
data Entry {
  permit: Text,
  numbering: Frozen<Numbering>,
  receipt: Receipt,
  pays_for: List<Part>,
  taken_off: Money,  // The part of its overpayment that pays its payer's debts.
  spent: Money = 0,
}

fn Entry.fund(self, number: Size, zone: Str, left: Money) -> Fund {
  Fund { number, zone, collected: @receipt.collected, deadline: @receipt.deadline, left }
}

// Works out where everything stands at the end of `as_of`. Records of later days play no part.
pub fn reconcile(records: Records, as_of: Date) -> Report fails Problem {
  claim if succeeds { result.as_of == as_of }

  // Each payment so far that hasn't bounced is listed once, with its zone, date, amount and
  // deadline.
  claim if succeeds {
    guarantees.lists_every_payment(result, records)
      and guarantees.lists_no_payment_twice(result)
      and guarantees.lists_payments_as_recorded(result, records)
  }

  // A payment is spent only on its zone's eligible projects, between its date and its deadline.
  claim if succeeds {
    guarantees.matches_lawfully(result, records) and guarantees.spends_what_is_matched(result)
  }

  // Every expense gets its turn, takes the oldest money, and falls short only if none is left.
  claim if succeeds { guarantees.lists_all_spending(result, records) }
  claim if succeeds {
    guarantees.spends_oldest_first(result) and guarantees.covers_all_it_can(result, records)
  }

  // Every other cent is held within its deadline, or goes back once, to the right person.
  claim if succeeds {
    guarantees.holds_nothing_late(result) and guarantees.refunds_nothing_early(result)
  }

  claim if succeeds {
    guarantees.refunds_the_rest_once(result, records)
      and guarantees.refunds_rightly(result, records)
  }

  // A payment that names homes never pays for any other, and no other home's owner receives it.
  claim if succeeds {
    guarantees.pays_for_no_other_home(result.payments, records)
      and guarantees.refunds_no_other_owner(result.refunds, records)
  }

  // From the day that it bounces, a payment pays for no home and covers no spending.
  claim if succeeds { guarantees.uses_no_bounced_check(result, records) }

  // What was refunded as overpaid from it is owed back or taken off its payer's refunds, once.
  claim if succeeds {
    guarantees.recovers_each_debt_once(result, records)
      and guarantees.lists_only_debts(result, records)
      and guarantees.refunds_no_debtor(result)
  }

  // Each zone's balance adds up its payments, and its next money at risk is listed.
  claim if succeeds {
    guarantees.totals_each_zone(result) and guarantees.warns_of_each_risk(result)
  }

  records.validate()

  var report = Report { as_of }
  zones = records.rules.zones.keys().sorted()
  for at, zone in zones {
    invariant report.as_of == as_of
      and covers(report, records, zones[..at])
      and is_sound(report, records)
    invariant is_summed_up(report, zones[..at])

    found = reconcile_zone(records, zone, as_of)
    spec first = report
    spec second = found
    add_zone(edit report, found)
    proof join_covers(report, first, second, records, zones[..at], zone)
    proof join_is_sound(report, first, second, records)
    proof join_is_summed_up(report, first, second, zones[..at], zone)
  }

  prove every zone, _ in records.rules.zones { zones.has(zone) }
  report.at_risk.sort_by(risk => risk.deadline)
  report
}

// No money passes between zones, so each has a report of its own.
fn reconcile_zone(records: Records, zone: Text, as_of: Date) -> Report fails Problem {
  claim if succeeds {
    result.as_of == as_of and covers(result, records, [zone]) and is_sound(result, records)
  }

  claim if succeeds { is_summed_up(result, [zone]) }

  var report = Report { as_of }
  var entries = add_permits(edit report, records, zone)
  spec collected = entries
  add_spending(edit report, records, zone, edit entries)
  add_balances(edit report, zone, entries)
  check_paid_refunds(records, zone, entries, as_of)
  add_refunds(edit report, records, entries)

  // Each step has claimed its part in terms of the entries. These say it in terms of the report.
  prove every entry in entries {
    entry.is_recorded_in(records, as_of) and zone_of(records, entry.permit) == zone
  }

  prove every entry in collected {
    any line in report.payments { line.is_for(entry.permit, entry.receipt.id) }
  }

  proof pays_only_named(report.payments, entries, zone, records, as_of)
  proof shows_what_is_due(report.payments, entries, zone, records, as_of)
  prove guarantees.refunds_no_debtor(report)
  prove guarantees.lists_no_payment_twice(report)
  prove guarantees.lists_payments_as_recorded(report, records)
  prove guarantees.spends_what_is_matched(report)
  prove guarantees.matches_lawfully(report, records)
  prove guarantees.refunds_nothing_early(report)
  prove guarantees.refunds_the_rest_once(report, records)
  prove every i, line in report.payments, day: Date {
    if entries[i].is_used_up(report.matches, day) { is_used_up(line, report, day) }
  }

  prove guarantees.spends_oldest_first(report)
  report
}

// Adds one zone's report to the district's.
fn add_zone(edit report: Report, take other: Report) fails Problem {
  proved require report.as_of == other.as_of
  claim if succeeds { is_join(report, old report, old other) }

  report.refunds_total = add_to_refunds(report.refunds_total, other.refunds_total)
  report.extra_charges.append(take other.extra_charges)
  report.reductions.append(take other.reductions)
  report.refunds.append(take other.refunds)
  report.at_risk.append(take other.at_risk)
  report.zones.append(take other.zones)
  report.payments.append(take other.payments)
  report.fees.append(take other.fees)
  report.matches.append(take other.matches)
  report.uncovered.append(take other.uncovered)
  report.owed_back.append(take other.owed_back)
}

fn add_to_refunds(total: Money, amount: Money) -> Money fails Problem {
  Dollars(total).checked_add(amount)
    else fail Problem { place: "the total of the refunds", reason: :too_large }
}

// Adds the zone's fees and debts to the report, and returns its payments.
fn add_permits(edit report: Report, records: Records, zone: Str) -> List<Entry> fails Problem {
  proved require report.owed_back.is_empty()
  spec as_of = old report.as_of

  claim if succeeds { are_distinct(result) }
  claim if succeeds { are_set_off(report.owed_back, result, records, zone, as_of) }
  claim if succeeds {
    every id, permit in records.permits, payer: Text {
      owed_by(report.owed_back, id, payer) + taken_off_by(result, id, payer)
        == if permit.zone == zone { permit.debt_of(payer, as_of) } else { 0 }
    }
  }

  claim if succeeds {
    every entry in result {
      entry.is_recorded_in(records, as_of)
        and zone_of(records, entry.permit) == zone
        and entry.spent == 0
    }
  }

  claim if succeeds {
    every id, permit in records.permits {
      permit.zone != zone or has_payments_of(result, id, records, as_of)
    }
  }

  var entries = List<Entry>()
  ids = permits_in(records, zone)
  for at, id in ids {
    invariant are_distinct(entries)
    invariant every entry in entries {
      entry.is_recorded_in(records, as_of)
        and zone_of(records, entry.permit) == zone
        and entry.spent == 0
        and ids[..at].has(entry.permit)
    }

    invariant every done in ids[..at] { has_payments_of(entries, done, records, as_of) }
    invariant are_set_off(report.owed_back, entries, records, zone, as_of)
    invariant every debt in report.owed_back { ids[..at].has(debt.permit) }
    invariant every other, its in records.permits, payer: Text {
      owed_by(report.owed_back, other, payer) + taken_off_by(entries, other, payer)
        == if ids[..at].has(other) { its.debt_of(payer, as_of) } else { 0 }
    }

    permit = records.permits.get(id) else panic("the id came from this Map")
    history = history_of(id, permit, records.rules, report.as_of) catch problem {
      fail problem.in_permit(id)
    }

    report.extra_charges.extend(history.extra_charges)
    report.reductions.extend(history.reductions)
    for home_id, home in history.account.homes {
      report.fees.push(Fee {
        permit: id,
        home: home_id,
        amount: home.fee.total,
        unpaid: home.unpaid(),
      })
    }

    (receipts, pays_for) = (history.account.receipts.values(), history.account.pays_for())
    debts = set_off(id, permit, receipts, report.as_of) catch problem { fail problem.in_permit(id) }
    report.owed_back.extend(debts.owed_back)
    own = List.filled_by(receipts.size, n => Entry {
      permit: id,
      numbering: history.numbering,
      receipt: receipts[n],
      pays_for: pays_for[n],
      taken_off: debts.taken_off[n],
    })

    prove are_distinct(own)
    prove every entry in own {
      entry.is_recorded_in(records, as_of)
        and zone_of(records, entry.permit) == zone
        and entry.spent == 0
        and entry.permit == id
    }

    prove has_payments_of(own, id, records, as_of)
    prove not ids[..at].has(id)
    proof takes_off_the_same(own, id, receipts, debts.taken_off)
    prove every other: Text, payer: Text {
      other == id or owed_by(debts.owed_back, other, payer) == 0
    }

    prove are_set_off(debts.owed_back, own, records, zone, as_of)
    entries.append(own)
  }

  entries
}

fn permits_in(records: Records, zone: Str) -> List<Text> {
  claim every id: Text { result.has(id) == (zone_of(records, id) == zone) }
  claim result.all_distinct(id => id)

  var ids = List<Text>()
  for id, permit in records.permits {
    if permit.zone == zone { ids.push(id) }
  }

  ids.sort()
  ids
}

fn add_spending(edit report: Report, records: Records, zone: Str, edit entries: List<Entry>) {
  proved require report.matches.is_empty() and report.uncovered.is_empty()
  proved require are_distinct(entries) and every entry in entries { entry.spent == 0 }
  spec as_of = old report.as_of

  claim entries.size == (old entries).size
  claim every id: Text, payer: Text {
    taken_off_by(entries, id, payer) == taken_off_by(old entries, id, payer)
  }

  claim every i, entry in entries {
    identical(entry, Entry { ..(old entries)[i], spent: entry.spent })
  }

  claim every entry in entries {
    entry.spent == spent_by(report.matches, entry.permit, entry.receipt.id, as_of)
  }

  claim every part in report.matches {
    part.date <= as_of
      and is_eligible(records.projects, part.project, zone, as_of)
      and any entry in entries {
        entry.is_for(part.permit, part.payment)
          and entry.receipt.collected <= part.date
          and part.date <= entry.receipt.deadline
      }
  }

  claim every id: Text, day: Date {
    matched_on(report.matches, id, day) + uncovered_on(report.uncovered, id, day)
      == outlay_on(records.projects, id, day, zone, as_of)
  }

  claim every part in report.matches, used in entries, older in entries {
    if used.is_for(part.permit, part.payment)
        and older.receipt.collected < used.receipt.collected
        and older.is_usable(part.date) {
      older.is_used_up(report.matches, part.date)
    }
  }

  claim every gap in report.uncovered { records.projects.get(gap.project)?.zone == zone }
  claim every gap in report.uncovered, entry in entries {
    if is_eligible(records.projects, gap.project, zone, as_of) and entry.is_usable(gap.date) {
      entry.is_used_up(report.matches, gap.date)
    }
  }

  funds = List.filled_by(entries.size, number => {
    entries[number].fund(number, zone, entries[number].receipt.spendable())
  })

  matching = match_zone(zone, records.projects, funds, report.as_of)
  report.uncovered.extend(matching.uncovered)
  report.matches = matching.covered.map(part => Match {
    project: part.project,
    date: part.date,
    permit: entries[part.fund].permit,
    payment: entries[part.fund].receipt.id,
    amount: part.amount,
  })

  prove every i, entry in entries, part in matching.covered {
    entries[part.fund].is_for(entry.permit, entry.receipt.id) == (part.fund == i)
  }

  prove every i, entry in entries, day: Date {
    spent_by(report.matches, entry.permit, entry.receipt.id, day)
      == drawn_by(matching.covered, i, day)
  }

  for at, part in matching.covered {
    invariant every i, entry in entries {
      entry.spent == drawn_by(matching.covered[..at], i, as_of)
    }

    entries[part.fund].spent += part.amount
  }
}

fn add_balances(edit report: Report, zone: Str, entries: [Entry]) fails Problem {
  proved require report.payments.is_empty()
    and report.zones.is_empty()
    and report.at_risk.is_empty()
  claim if succeeds { is_summed_up(report, [Text(zone)]) }
  claim if succeeds { are_lines_for(report.payments, entries, zone, report.as_of) }

  var total = Balance.zero(), lines = List<PaymentBalance>()
  for at, Entry { permit, receipt, pays_for, spent, .. } in entries {
    invariant are_lines_for(lines, entries[..at], zone, report.as_of)
    invariant total.collected == lines.sum(line => line.balance.collected)
    invariant total.spent == lines.sum(line => line.balance.spent)
    invariant total.held == lines.sum(line => line.balance.held)

    balance = Balance.of_payment(receipt, spent, report.as_of)
    total = total.plus(balance) else fail Problem { place: "zone {zone}", reason: :too_large }
    lines.push(PaymentBalance {
      zone,
      permit,
      payment: receipt.id,
      date: receipt.collected,
      deadline: receipt.deadline,
      balance,
      pays_for,
    })
  }

  prove lines.filter(line => line.zone == zone) == lines
  report.zones.push(ZoneBalance { zone, balance: total })
  if next_at_risk(zone, lines, report.as_of) is some(risk) { report.at_risk.push(risk) }
  report.payments.append(lines)
}

fn check_paid_refunds(records: Records, zone: Str, entries: [Entry], as_of: Date) fails Problem {
  unspent = unspent_in_time(records, zone, entries, as_of)
  bounced = ZoneBounces.of(records, zone, as_of)
  for at, Entry { permit, numbering, receipt, spent, .. } in entries {
    payment = records.permits.get(permit)?.payments.get(receipt.id)
      else panic("the entry came from this payment")
    {
      check_was_owed(permit, receipt, unspent[at], bounced)
      check_was_unspent(payment, receipt, numbering, unspent[at], as_of)
      check_owners_are_known(payment, receipt, spent, records.rules, as_of)
    } catch problem {
      fail problem.in_permit(permit)
    }
  }
}

// What each payment has left if the spending is matched to the money as it stood on its deadline.
fn unspent_in_time(records: Records, zone: Str, entries: [Entry], as_of: Date) -> List<Money> {
  var left = entries.map(entry => entry.receipt.spendable_in_time())
  funds = List.filled_by(entries.size, number => entries[number].fund(number, zone, left[number]))
  for part in match_zone(zone, records.projects, funds, as_of).covered {
    left[part.fund] -= part.amount
  }

  left
}

fn add_refunds(edit report: Report, records: Records, entries: [Entry]) fails Problem {
  proved require report.refunds.is_empty() and report.refunds_total == 0 and are_distinct(entries)
  proved require every entry in entries { entry.is_recorded_in(records, report.as_of) }
  claim if succeeds { guarantees.refunds_rightly(report, records) }
  claim if succeeds { guarantees.refunds_no_other_owner(report.refunds, records) }
  claim if succeeds { are_refunds_for(report.refunds, entries, report.as_of) }
  claim if succeeds {
    every id: Text, payer: Text {
      listed_from(report.refunds, records, id, payer) + taken_off_by(entries, id, payer)
        == due_by(entries, id, payer, report.as_of)
    }
  }

  for at, Entry { permit: id, numbering, receipt, spent, taken_off, .. } in entries {
    invariant guarantees.refunds_rightly(report, records)
    invariant guarantees.refunds_no_other_owner(report.refunds, records)
    invariant are_refunds_for(report.refunds, entries[..at], report.as_of)
    invariant every other: Text, payer: Text {
      listed_from(report.refunds, records, other, payer) + taken_off_by(entries[..at], other, payer)
        == due_by(entries[..at], other, payer, report.as_of)
    }

    permit = records.permits.get(id) else panic("the entry came from this permit")
    refunds = refunds_due(
      id, permit, numbering, receipt, spent, taken_off, records.rules, report.as_of,
    ) catch reason {
      fail Problem { place: "permit {id}, payment {receipt.id}", reason }
    }

    spec total_before = report.refunds_total
    for n, refund in refunds {
      invariant report.refunds_total == total_before + refunds[..n].sum(done => done.total)

      report.refunds_total = add_to_refunds(report.refunds_total, refund.total)
    }

    proof shares_are_named(entries[at], records, report.as_of)
    prove guarantees.refunds_no_other_owner(refunds, records)
    prove every refund in refunds { is_rightful(refund, records, report.as_of) }
    prove owed(refunds, id, receipt.id, :overpaid)
      == refunds.sum(refund => if refund.reason is :overpaid { refund.principal } else { 0 })
    prove owed(refunds, id, receipt.id, :overpaid) + owed(refunds, id, receipt.id, :unspent)
      == refunds.sum(refund => refund.principal)
    prove entries[at].is_refunded_by(refunds, report.as_of)
    prove every other: Text, payer: Text {
      listed_from(refunds, records, other, payer)
        == if entries[at].is_by(other, payer) { refunds.sum(refund => refund.principal) } else { 0 }
    }

    proof adds_refunds(report.refunds, refunds, entries, at, report.as_of)
    report.refunds.append(refunds)
  }
}

fn next_at_risk(zone: Str, lines: [PaymentBalance], as_of: Date) -> AtRisk? {
  proved require every line in lines { line.zone == zone }
  claim if result is some(risk) {
    risk.zone == zone and is_next_risk(risk, lines, as_of)
  } else {
    every line in lines { line.balance.held == 0 }
  }

  prove lines.filter(line => line.zone == zone) == lines
  holding = lines.filter(line => line.balance.held > 0)
  deadline = (try holding.min_by(line => line.deadline)).deadline
  amount = holding.filter(line => line.deadline == deadline).sum(line => line.balance.held)
  AtRisk { zone, deadline, days_left: time.days_between(as_of, deadline), amount }
}
