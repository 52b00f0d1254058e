// One house, whose fee falls and rises while its money goes back.
import time { Date }
import ./helpers { day }
import ./impact_fees { reconcile }
import ./money { Dollars, Money }
import ./records { PaidRefund, Records }
import ./reports { Report }
import ./tiny { district, pay, plan }

type Thousands = Int where 1 <= it <= 4
type Pick = Int where 0 <= it <= 3

// A design costs this many thousands. A refund is up to this many, of one of those that are listed.
type Step = redesign(Thousands) | payment(Thousands) | refund(Pick, Thousands)

fn dollars(thousands: Thousands) -> Money { Dollars(1000 * thousands) }

// These checks were paid toward a 4,000 fee, and are past their deadline from 2025-02-02.
fn house_paid_with(checks: [Thousands]) -> Records {
  var records =
    district([("1", 2020, 1000), ("2", 2020, 2000), ("3", 2020, 3000), ("4", 2020, 4000)])
  plan(edit records, "2020-02-01", ["4"])
  for at, check in checks { pay(edit records, "R-{at}", "2020-02-01", dollars(check)) }
  records
}

fn day_of(step: Int) -> Date {
  day("2025-03-01").plus_days(step) else panic("there are few steps")
}

fn Step.record(self, edit records: Records, date: Date) {
  match self {
    :redesign(price) => plan(edit records, "{date}", ["{price}"])
    :payment(check) => pay(edit records, "{date}", "{date}", dollars(check))
    :refund(pick, most) => {
      listed = reconcile(records, date).refunds
      if listed.is_empty() { return }
      refund = listed[pick % listed.size]
      principal = min(refund.principal, dollars(most))
      records.permits["alder"].payments[refund.payment].refunded.push(PaidRefund {
        date,
        reason: refund.reason,
        principal,
        home: refund.home,
      })
    }
  }
}

// What the builder has paid, less what it has had back as overpaid or is listed to.
fn paid_toward(records: Records, report: Report) -> Money {
  payments = records.permits["alder"].payments.values()
  refunded = payments.flat_map(payment => payment.refunded).filter(paid => paid.reason is :overpaid)
  listed = report.refunds.filter(refund => refund.reason is :overpaid)
  payments.sum(payment => payment.amount)
    - refunded.sum(paid => paid.principal)
    - listed.sum(refund => refund.principal)
}

test "a builder is billed only for what it hasn't paid, or has had back as overpaid" (
  checks: [Thousands; 2],
  steps: [Step; 12],
) {
  var records = house_paid_with(checks)
  for at, step in steps {
    step.record(edit records, day_of(at))
    report = reconcile(records, day_of(at))
    fee = report.fees[0]
    expect fee.unpaid == max(0, fee.amount - paid_toward(records, report))
    expect report.payments.flat_map(line => line.pays_for).sum(part => part.amount)
      == fee.amount - fee.unpaid
  }
}
