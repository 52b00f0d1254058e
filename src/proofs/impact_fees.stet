// What's true of each zone's report, and why it stays true when those reports are joined.
part of impact_fees

spec fn zone_of(records: Records, permit: Str) -> Text? { records.permits.get(permit)?.zone }

// Whether this is one of the payments so far, as it was recorded.
spec fn Entry.is_recorded_in(self, records: Records, as_of: Date) -> Bool {
  permit = records.permits.get(@permit) else return false
  is_recorded(@receipt.terms(), permit, records.rules)
    and @numbering.is_of(permit.plans)
    and is_collected(permit, @receipt.id, as_of)
    and @receipt.returned == paid_back(permit, @receipt.id, as_of)
    and @taken_off <= min(@receipt.credit, permit.debt_of(@receipt.payer, as_of))
    and every part in @pays_for { @receipt.shares.has(part.home) }
}

spec fn Entry.is_for(self, permit: Str, payment: Str) -> Bool {
  @permit == permit and @receipt.id == payment
}

spec fn Entry.is_usable(self, day: Date) -> Bool {
  @receipt.collected <= day and day <= @receipt.deadline
}

spec fn Entry.is_used_up(self, matches: [Match], day: Date) -> Bool {
  spent_by(matches, @permit, @receipt.id, day)
    >= @receipt.amount - @receipt.credit - @receipt.returned
}

spec fn are_distinct(entries: [Entry]) -> Bool {
  every j in 0..entries.size, i in 0..j {
    not entries[i].is_for(entries[j].permit, entries[j].receipt.id)
  }
}

spec fn has_payments_of(entries: [Entry], id: Str, records: Records, as_of: Date) -> Bool {
  permit = records.permits.get(id) else return true
  every payment: Text {
    if is_collected(permit, payment, as_of) {
      any entry in entries { entry.is_for(id, payment) }
    }
  }
}

spec fn shows(line: PaymentBalance, entry: Entry, zone: Str, as_of: Date) -> Bool {
  receipt = entry.receipt
  kept = receipt.amount - receipt.credit - receipt.returned
  line.zone == zone
    and line.is_for(entry.permit, receipt.id)
    and line.date == receipt.collected
    and line.deadline == receipt.deadline
    and line.balance.collected == receipt.amount
    and line.balance.spent == entry.spent
    and line.pays_for == entry.pays_for
    and entry.spent <= kept
    and line.balance.held == if as_of > receipt.deadline { 0 } else { kept - entry.spent }
}

spec fn are_lines_for(lines: [PaymentBalance], entries: [Entry], zone: Str, as_of: Date) -> Bool {
  lines.size == entries.size and every i, line in lines { shows(line, entries[i], zone, as_of) }
}

proof fn shares_are_named(entry: Entry, records: Records, as_of: Date) {
  require entry.is_recorded_in(records, as_of)
  claim every home, _ in entry.receipt.shares {
    guarantees.may_pay_for(records, entry.permit, entry.receipt.id, home)
  }
}

proof fn pays_only_named(
  lines: [PaymentBalance],
  entries: [Entry],
  zone: Str,
  records: Records,
  as_of: Date,
) {
  require are_lines_for(lines, entries, zone, as_of)
  require every entry in entries { entry.is_recorded_in(records, as_of) }
  claim guarantees.pays_for_no_other_home(lines, records)

  prove every i in 0..lines.size {
    every part in lines[i].pays_for {
      guarantees.may_pay_for(records, lines[i].permit, lines[i].payment, part.home)
    }
  } by {
    shares_are_named(entries[i], records, as_of)
  }
}

spec fn Entry.is_refunded_by(self, refunds: [Refund], as_of: Date) -> Bool {
  left = @receipt.amount - @receipt.credit - @receipt.returned - @spent
  owed(refunds, @permit, @receipt.id, :overpaid) == @receipt.credit - @taken_off
    and owed(refunds, @permit, @receipt.id, :unspent)
      == if as_of > @receipt.deadline { left } else { 0 }
}

spec fn Entry.may_refund(self, refund: Refund, as_of: Date) -> Bool {
  @is_for(refund.permit, refund.payment)
    and if refund.reason is :overpaid {
      @taken_off < @receipt.credit
    } else {
      as_of > @receipt.deadline
    }
}

spec fn are_refunds_for(refunds: [Refund], entries: [Entry], as_of: Date) -> Bool {
  (every entry in entries { entry.is_refunded_by(refunds, as_of) }) and every refund in refunds {
    any entry in entries { entry.may_refund(refund, as_of) }
  }
}

proof fn adds_refunds(earlier: [Refund], added: [Refund], entries: [Entry], at: Int, as_of: Date) {
  require 0 <= at < entries.size,
    are_distinct(entries),
    are_refunds_for(earlier, entries[..at], as_of)
  require entries[at].is_refunded_by(added, as_of),
    every refund in added { entries[at].may_refund(refund, as_of) }
  claim are_refunds_for(earlier + added, entries[..at + 1], as_of)

  prove every refund in earlier { not entries[at].is_for(refund.permit, refund.payment) }

  prove every entry in entries[..at], refund in added {
    not entry.is_for(refund.permit, refund.payment)
  }
}

spec fn Entry.is_by(self, permit: Str, payer: Str) -> Bool {
  @permit == permit and @receipt.payer == payer
}

spec fn taken_off_by(entries: [Entry], permit: Str, payer: Str) -> Dollars {
  entries.sum(entry => if entry.is_by(permit, payer) { entry.taken_off } else { 0 })
}

// What has still to go back from a payment, before any of it is taken off.
spec fn Entry.due(self, as_of: Date) -> Dollars {
  if as_of > @receipt.deadline {
    @receipt.amount - @receipt.returned - @spent
  } else {
    @receipt.credit
  }
}

spec fn due_by(entries: [Entry], permit: Str, payer: Str, as_of: Date) -> Dollars {
  entries.sum(entry => if entry.is_by(permit, payer) { entry.due(as_of) } else { 0 })
}

// Whether these are debts in the zone, whose payers have had all their overpayments taken off.
spec fn are_set_off(
  debts: [OwedBack],
  entries: [Entry],
  records: Records,
  zone: Str,
  as_of: Date,
) -> Bool {
  (every debt in debts {
    records.permits.get(debt.permit) is some(permit)
      and permit.zone == zone
      and is_debt(debt, permit, as_of)
  })
    and every debt in debts, entry in entries {
      not entry.is_by(debt.permit, debt.payer) or entry.taken_off == entry.receipt.credit
    }
}

proof fn takes_off_the_same(own: [Entry], id: Str, receipts: [Receipt], amounts: [Money]) {
  require own.size == receipts.size, own.size == amounts.size
  require every i, entry in own {
    entry.is_by(id, receipts[i].payer) and entry.taken_off == amounts[i]
  }

  claim every other: Text, payer: Text {
    taken_off_by(own, other, payer)
      == if other == id { taken_from(receipts, amounts, payer) } else { 0 }
  }

  if own.size > 0 {
    last = own.size - 1
    takes_off_the_same(own[..last], id, receipts[..last], amounts[..last])
  }
}

proof fn shows_what_is_due(
  lines: [PaymentBalance],
  entries: [Entry],
  zone: Str,
  records: Records,
  as_of: Date,
) {
  require are_lines_for(lines, entries, zone, as_of)
  require every entry in entries { entry.is_recorded_in(records, as_of) }
  claim every id: Text, payer: Text {
    due_from(lines, records, id, payer, as_of) == due_by(entries, id, payer, as_of)
  }

  if lines.size > 0 {
    last = lines.size - 1
    shows_what_is_due(lines[..last], entries[..last], zone, records, as_of)
  }
}

// Whether the report is about just these zones, and leaves nothing of theirs out.
spec fn covers(report: Report, records: Records, zones: [Text]) -> Bool {
  (every line in report.payments { zones.has(line.zone) })
    and (every gap in report.uncovered {
      records.projects.get(gap.project) is some(project) and zones.has(project.zone)
    })
    and (every debt in report.owed_back {
      records.permits.get(debt.permit) is some(permit) and zones.has(permit.zone)
    })
    and (every id, permit in records.permits, payer: Text {
      recovered(report, records, id, payer)
        == if zones.has(permit.zone) { permit.debt_of(payer, report.as_of) } else { 0 }
    })
    and (every id, permit in records.permits, payment: Text {
      if zones.has(permit.zone) and is_collected(permit, payment, report.as_of) {
        any line in report.payments { line.is_for(id, payment) }
      }
    })
    and every id, project in records.projects, day: Date {
      matched_on(report.matches, id, day) + uncovered_on(report.uncovered, id, day)
        == if zones.has(project.zone) and day <= report.as_of { project.spent_on(day) } else { 0 }
    }
}

// The rules that are as true of some zones as of the whole district.
spec fn is_sound(report: Report, records: Records) -> Bool {
  guarantees.lists_no_payment_twice(report)
    and guarantees.lists_payments_as_recorded(report, records)
    and guarantees.spends_what_is_matched(report)
    and guarantees.matches_lawfully(report, records)
    and guarantees.spends_oldest_first(report)
    and guarantees.covers_all_it_can(report, records)
    and guarantees.holds_nothing_late(report)
    and guarantees.refunds_nothing_early(report)
    and guarantees.refunds_the_rest_once(report, records)
    and guarantees.refunds_rightly(report, records)
    and guarantees.lists_only_debts(report, records)
    and guarantees.refunds_no_debtor(report)
    and guarantees.pays_for_no_other_home(report.payments, records)
    and guarantees.refunds_no_other_owner(report.refunds, records)
}

spec fn is_join(whole: Report, first: Report, second: Report) -> Bool {
  whole.as_of == first.as_of
    and whole.as_of == second.as_of
    and whole.payments == first.payments + second.payments
    and whole.matches == first.matches + second.matches
    and whole.uncovered == first.uncovered + second.uncovered
    and whole.zones == first.zones + second.zones
    and whole.at_risk == first.at_risk + second.at_risk
    and whole.refunds == first.refunds + second.refunds
    and whole.owed_back == first.owed_back + second.owed_back
    and whole.refunds_total == first.refunds_total + second.refunds_total
}

proof fn join_covers(
  whole: Report,
  first: Report,
  second: Report,
  records: Records,
  done: [Text],
  zone: Text,
) {
  require is_join(whole, first, second), not done.has(zone)
  require covers(first, records, done), covers(second, records, [zone])
  claim covers(whole, records, done + [zone])
}

spec fn are_apart(ours: Report, theirs: Report, records: Records) -> Bool {
  (every line in ours.payments, other in theirs.payments { line.zone != other.zone })
    and (every line in ours.payments, debt in theirs.owed_back {
      zone_of(records, debt.permit) != line.zone
    })
    and every line in ours.payments, gap in theirs.uncovered {
      records.projects.get(gap.project)?.zone != line.zone
    }
}

// One zone's lines aren't touched by another's matches or refunds.
proof fn is_untouched(ours: Report, theirs: Report, records: Records) {
  require is_sound(ours, records), is_sound(theirs, records)
  require every line in ours.payments, other in theirs.payments { line.zone != other.zone }
  claim every line in ours.payments, other in theirs.payments { line.permit != other.permit }
  claim every line in ours.payments, part in theirs.matches { line.permit != part.permit }
  claim every line in ours.payments, day: Date {
    spent_by(theirs.matches, line.permit, line.payment, day) == 0
  }

  claim every line in ours.payments, refund in theirs.refunds { line.permit != refund.permit }
  claim every line in ours.payments, reason: Ground {
    owed(theirs.refunds, line.permit, line.payment, reason) == 0
  }
}

proof fn join_is_sound(whole: Report, first: Report, second: Report, records: Records) {
  require is_join(whole, first, second), is_sound(first, records), is_sound(second, records)
  require are_apart(first, second, records), are_apart(second, first, records)
  claim is_sound(whole, records)

  is_untouched(first, second, records)
  is_untouched(second, first, records)
  prove guarantees.lists_no_payment_twice(whole)
  prove guarantees.lists_payments_as_recorded(whole, records)
  prove guarantees.spends_what_is_matched(whole)
  prove guarantees.matches_lawfully(whole, records)
  prove every line in first.payments, day: Date {
    is_used_up(line, whole, day) == is_used_up(line, first, day)
  }

  prove every line in second.payments, day: Date {
    is_used_up(line, whole, day) == is_used_up(line, second, day)
  }

  prove guarantees.spends_oldest_first(whole)
  prove guarantees.covers_all_it_can(whole, records)
  prove guarantees.refunds_nothing_early(whole)
}

// Whether the report has the totals and the risks of just these zones.
spec fn is_summed_up(report: Report, zones: [Text]) -> Bool {
  guarantees.totals_each_zone(report)
    and guarantees.warns_of_each_risk(report)
    and (every total in report.zones { zones.has(total.zone) })
    and every risk in report.at_risk { zones.has(risk.zone) }
}

proof fn join_is_summed_up(whole: Report, first: Report, second: Report, done: [Text], zone: Text) {
  require is_join(whole, first, second), not done.has(zone)
  require is_summed_up(first, done), is_summed_up(second, [zone])
  claim is_summed_up(whole, done + [zone])

  prove every line in first.payments { line.zone != zone }
  prove every line in second.payments { line.zone == zone }
  prove whole.payments.filter(line => line.zone == zone)
    == second.payments.filter(line => line.zone == zone)
  prove every other in done {
    whole.payments.filter(line => line.zone == other)
      == first.payments.filter(line => line.zone == other)
  }
}
