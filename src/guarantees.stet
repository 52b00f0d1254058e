// What's true of every report, in terms of the records that it came from. `reconcile` claims each
// of these rules. None of them calls the code that works a report out, apart from `Numbering.of`,
// whose own claims say which ids are one home.
import time { Date }
import ./money { Dollars }
import ./numbering { is_same_home }
import ./owed_back { is_debt, owed_by }
import ./permits { is_collected, paid_back }
import ./receipts { Ground }
import ./records { Records }
import ./refunds { Refund, has_interest, is_recipient }
import ./reports { AtRisk, Match, PaymentBalance, Report, ZoneBalance }
import ./spending { is_eligible, uncovered_on }

// What has been spent from a payment by the end of a day.
pub spec fn spent_by(matches: [Match], permit: Str, payment: Str, day: Date) -> Dollars {
  matches.sum(part => if part.permit == permit and part.payment == payment and part.date <= day {
    part.amount
  } else {
    0
  })
}

pub spec fn matched_on(matches: [Match], project: Str, day: Date) -> Dollars {
  matches.sum(part => if part.project == project and part.date == day { part.amount } else { 0 })
}

// The principal that's listed as still to go back from a payment, for one reason.
pub spec fn owed(refunds: [Refund], permit: Str, payment: Str, reason: Ground) -> Dollars {
  refunds.sum(
    refund => if refund.permit == permit and refund.payment == payment and refund.reason == reason {
      refund.principal
    } else {
      0
    }
  )
}

pub spec fn lists_every_payment(report: Report, records: Records) -> Bool {
  every id, permit in records.permits, payment, _ in permit.payments {
    if is_collected(permit, payment, report.as_of) {
      any line in report.payments { line.is_for(id, payment) }
    }
  }
}

pub spec fn lists_no_payment_twice(report: Report) -> Bool {
  report.payments.all_distinct(line => (line.permit, line.payment))
}

pub spec fn lists_payments_as_recorded(report: Report, records: Records) -> Bool {
  every line in report.payments {
    records.permits.get(line.permit) is some(permit)
      and permit.payments.get(line.payment) is some(payment)
      and line.zone == permit.zone
      and line.date == payment.date
      and line.date <= report.as_of
      and payment.is_good(report.as_of)
      and line.balance.collected == payment.amount
      and records.rules.is_deadline(line.deadline, line.date)
  }
}

pub spec fn spends_what_is_matched(report: Report) -> Bool {
  every line in report.payments {
    line.balance.spent == spent_by(report.matches, line.permit, line.payment, report.as_of)
  }
}

pub spec fn matches_lawfully(report: Report, records: Records) -> Bool {
  every part in report.matches {
    part.date <= report.as_of and any line in report.payments {
      line.is_for(part.permit, part.payment)
        and is_eligible(records.projects, part.project, line.zone, report.as_of)
        and line.date <= part.date
        and part.date <= line.deadline
    }
  }
}

// Each day's spending on each project is all listed, as matched or as uncovered, and no more is.
pub spec fn lists_all_spending(report: Report, records: Records) -> Bool {
  every id, project in records.projects, day: Date {
    matched_on(report.matches, id, day) + uncovered_on(report.uncovered, id, day)
      == if day <= report.as_of { project.spent_on(day) } else { 0 }
  }
}

pub spec fn is_usable(line: PaymentBalance, zone: Str, day: Date) -> Bool {
  line.zone == zone and line.date <= day and day <= line.deadline
}

// Whether by the end of a day a payment had spent all that it could. None of it is spent later,
// held, or listed as unspent.
pub spec fn is_used_up(line: PaymentBalance, report: Report, day: Date) -> Bool {
  unspent = owed(report.refunds, line.permit, line.payment, :unspent)
  spent_by(report.matches, line.permit, line.payment, day)
    >= line.balance.spent + line.balance.held + unspent
}

pub spec fn spends_oldest_first(report: Report) -> Bool {
  every part in report.matches, used in report.payments, older in report.payments {
    if used.is_for(part.permit, part.payment)
        and older.date < used.date
        and is_usable(older, used.zone, part.date) {
      is_used_up(older, report, part.date)
    }
  }
}

// An eligible project's spending is uncovered only if every payment that it could use is used up.
pub spec fn covers_all_it_can(report: Report, records: Records) -> Bool {
  every gap in report.uncovered, line in report.payments {
    if is_eligible(records.projects, gap.project, line.zone, report.as_of)
        and is_usable(line, line.zone, gap.date) {
      is_used_up(line, report, gap.date)
    }
  }
}

pub spec fn payer_of(records: Records, permit_id: Str, payment: Str) -> Text? {
  permit = try records.permits.get(permit_id)
  (try permit.payments.get(payment)).payer else permit.developer
}

// What a payment hasn't spent and doesn't hold has been paid back or is listed, and not both. All
// that may be missing is what its payer owes for bounced checks.
pub spec fn refunds_the_rest_once(report: Report, records: Records) -> Bool {
  every line in report.payments {
    records.permits.get(line.permit) is some(permit)
      and payer_of(records, line.permit, line.payment) is some(payer)
      and 0
        <= line.balance.refunded
          - paid_back(permit, line.payment, report.as_of)
          - owed(report.refunds, line.permit, line.payment, :overpaid)
          - owed(report.refunds, line.permit, line.payment, :unspent)
        <= permit.debt_of(payer, report.as_of)
  }
}

// What the balances call refunded, of one payer's payments on a permit, and hasn't been paid back.
pub spec fn due_from(
  lines: [PaymentBalance],
  records: Records,
  id: Str,
  payer: Str,
  day: Date,
) -> Dollars {
  permit = records.permits.get(id) else return 0
  lines.sum(line => if line.permit == id and payer_of(records, id, line.payment) == payer {
    line.balance.refunded - paid_back(permit, line.payment, day)
  } else {
    0
  })
}

pub spec fn listed_from(refunds: [Refund], records: Records, id: Str, payer: Str) -> Dollars {
  refunds.sum(refund => if refund.permit == id and payer_of(records, id, refund.payment) == payer {
    refund.principal
  } else {
    0
  })
}

// What a payer is listed as owing back on a permit, and what has been taken off its refunds there.
pub spec fn recovered(report: Report, records: Records, id: Str, payer: Str) -> Dollars {
  owed_by(report.owed_back, id, payer)
    + due_from(report.payments, records, id, payer, report.as_of)
    - listed_from(report.refunds, records, id, payer)
}

// Every cent refunded as overpaid from a bounced check is owed back or taken off, and only once.
pub spec fn recovers_each_debt_once(report: Report, records: Records) -> Bool {
  every id, permit in records.permits, payer: Text {
    recovered(report, records, id, payer) == permit.debt_of(payer, report.as_of)
  }
}

pub spec fn lists_only_debts(report: Report, records: Records) -> Bool {
  every debt in report.owed_back {
    records.permits.get(debt.permit) is some(permit) and is_debt(debt, permit, report.as_of)
  }
}

// The district is never told to refund an overpayment to a payer that owes it on the same permit.
pub spec fn refunds_no_debtor(report: Report) -> Bool {
  every debt in report.owed_back, refund in report.refunds {
    refund.reason is :unspent or refund.permit != debt.permit or refund.recipient != debt.payer
  }
}

pub spec fn holds_nothing_late(report: Report) -> Bool {
  every line in report.payments { report.as_of <= line.deadline or line.balance.held == 0 }
}

// Each refund is from a listed payment, which is past its deadline if it's for unspent money.
pub spec fn refunds_nothing_early(report: Report) -> Bool {
  every refund in report.refunds {
    any line in report.payments {
      line.is_for(refund.permit, refund.payment)
        and (refund.reason is :overpaid or report.as_of > line.deadline)
    }
  }
}

// Whether a refund goes to the person whom the rules name, with interest from its payment's date.
pub spec fn is_rightful(refund: Refund, records: Records, as_of: Date) -> Bool {
  permit = records.permits.get(refund.permit) else return false
  payment = permit.payments.get(refund.payment) else return false
  payer = payment.payer else permit.developer
  is_recipient(refund.recipient, refund.reason, refund.home, payer, permit, records.rules, as_of)
    and has_interest(refund, records.rules.interest_percent, payment.date, as_of)
}

pub spec fn refunds_rightly(report: Report, records: Records) -> Bool {
  report.refunds_total == report.refunds.sum(refund => refund.total)
    and every refund in report.refunds { is_rightful(refund, records, report.as_of) }
}

// Whether a payment names no homes, or names this one by any of its ids.
pub spec fn may_pay_for(records: Records, permit_id: Str, payment: Str, home: Str) -> Bool {
  permit = records.permits.get(permit_id) else return false
  named = permit.payments.get(payment)?.homes else return true
  any id in named { is_same_home(permit.plans, id, home) }
}

pub spec fn pays_for_no_other_home(lines: [PaymentBalance], records: Records) -> Bool {
  every line in lines, part in line.pays_for {
    may_pay_for(records, line.permit, line.payment, part.home)
  }
}

pub spec fn refunds_no_other_owner(refunds: [Refund], records: Records) -> Bool {
  every refund in refunds {
    if refund.home is some(home) { may_pay_for(records, refund.permit, refund.payment, home) }
  }
}

// A check that has bounced has no line, so it pays for no home. Nor is it spent or refunded.
pub spec fn uses_no_bounced_check(report: Report, records: Records) -> Bool {
  every id, permit in records.permits, check, payment in permit.payments {
    if payment.bounced is some(day) and day <= report.as_of {
      (every line in report.payments { not line.is_for(id, check) })
        and (every part in report.matches { part.permit != id or part.payment != check })
        and every refund in report.refunds { refund.permit != id or refund.payment != check }
    }
  }
}

// A Balance's own claim makes `refunded` the rest.
pub spec fn is_total(total: ZoneBalance, lines: [PaymentBalance]) -> Bool {
  own = lines.filter(line => line.zone == total.zone)
  total.balance.collected == own.sum(line => line.balance.collected)
    and total.balance.spent == own.sum(line => line.balance.spent)
    and total.balance.held == own.sum(line => line.balance.held)
}

pub spec fn totals_each_zone(report: Report) -> Bool {
  (every total in report.zones { is_total(total, report.payments) })
    and every line in report.payments {
      any total in report.zones { total.zone == line.zone }
    }
}

// Whether this is all the money that's held in its zone with the earliest deadline of any.
pub spec fn is_next_risk(risk: AtRisk, lines: [PaymentBalance], as_of: Date) -> Bool {
  own = lines.filter(line => line.zone == risk.zone)
  risk.amount > 0
    and risk.amount
      == own.sum(line => if line.deadline == risk.deadline { line.balance.held } else { 0 })
    and risk.days_left == risk.deadline.day_number() - as_of.day_number()
    and every line in own { line.balance.held == 0 or risk.deadline <= line.deadline }
}

pub spec fn warns_of_each_risk(report: Report) -> Bool {
  (every risk in report.at_risk { is_next_risk(risk, report.payments, report.as_of) })
    and every line in report.payments {
      line.balance.held == 0 or any risk in report.at_risk { risk.zone == line.zone }
    }
}
