// What's true of every report, in terms of the records that it came from. `reconcile` claims each
// of these rules. None of them calls the code that works a report out.
import time { Date }
import ./money { Dollars }
import ./permits { is_collected }
import ./records { Records }
import ./reports { Match, Report }
import ./spending { is_eligible, uncovered_on }

// What has been spent from a payment by the end of a day.
pub spec fn spent_by(matches: [Match], permit: Str, payment: Str, day: Date) -> Dollars {
  matches.sum(part => if part.permit == permit and part.payment == payment and part.date <= day {
    part.amount
  } else {
    0
  })
}

pub spec fn matched_on(matches: [Match], project: Str, day: Date) -> Dollars {
  matches.sum(part => if part.project == project and part.date == day { part.amount } else { 0 })
}

pub spec fn lists_every_payment(report: Report, records: Records) -> Bool {
  every id, permit in records.permits, payment, _ in permit.payments {
    if is_collected(permit, payment, report.as_of) {
      any line in report.payments { line.is_for(id, payment) }
    }
  }
}

pub spec fn lists_no_payment_twice(report: Report) -> Bool {
  report.payments.all_distinct(line => (line.permit, line.payment))
}

pub spec fn lists_payments_as_recorded(report: Report, records: Records) -> Bool {
  every line in report.payments {
    records.permits.get(line.permit) is some(permit)
      and permit.payments.get(line.payment) is some(payment)
      and line.zone == permit.zone
      and line.date == payment.date
      and line.date <= report.as_of
      and line.balance.collected == payment.amount
      and records.rules.is_deadline(line.deadline, line.date)
  }
}

pub spec fn spends_what_is_matched(report: Report) -> Bool {
  every line in report.payments {
    line.balance.spent == spent_by(report.matches, line.permit, line.payment, report.as_of)
  }
}

pub spec fn matches_lawfully(report: Report, records: Records) -> Bool {
  every part in report.matches {
    part.date <= report.as_of and any line in report.payments {
      line.is_for(part.permit, part.payment)
        and is_eligible(records.projects, part.project, line.zone, report.as_of)
        and line.date <= part.date
        and part.date <= line.deadline
    }
  }
}

// Each day's spending on each project is all listed, as matched or as uncovered, and no more is.
pub spec fn lists_all_spending(report: Report, records: Records) -> Bool {
  every id, project in records.projects, day: Date {
    matched_on(report.matches, id, day) + uncovered_on(report.uncovered, id, day)
      == if day <= report.as_of { project.spent_on(day) } else { 0 }
  }
}
