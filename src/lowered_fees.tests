// One house, whose fee falls and rises while its money goes back.
import time { Date }
import ./helpers { day, record }
import ./impact_fees { reconcile }
import ./money { Dollars, Money }
import ./records { PaidRefund, Records }
import ./reports { Report }
import ./tiny { district, outline, pay, pay_back, plan, return_unspent, unpaid, who_paid }

type Thousands = Int where 1 <= it <= 4
type Pick = Int where 0 <= it <= 3

// A design costs this many thousands. A refund is up to this many, of one of those that are listed.
type Step = redesign(Thousands) | payment(Thousands) | refund(Pick, Thousands)

fn dollars(thousands: Thousands) -> Money { Dollars(1000 * thousands) }

// These checks were paid toward a 4,000 fee, and are past their deadline from 2025-02-02.
fn house_paid_with(checks: [Thousands]) -> Records {
  var records =
    district([("1", 2020, 1000), ("2", 2020, 2000), ("3", 2020, 3000), ("4", 2020, 4000)])
  plan(edit records, "2020-02-01", ["4"])
  for at, check in checks { pay(edit records, "R-{at}", "2020-02-01", dollars(check)) }
  records
}

fn day_of(step: Int) -> Date {
  day("2025-03-01").plus_days(step) else panic("there are few steps")
}

fn Step.apply(self, edit records: Records, date: Date) {
  match self {
    :redesign(price) => plan(edit records, "{date}", ["{price}"])
    :payment(check) => pay(edit records, "{date}", "{date}", dollars(check))
    :refund(pick, most) => {
      listed = reconcile(records, date).refunds
      if listed.is_empty() { return }
      refund = listed[pick % listed.size]
      principal = min(refund.principal, dollars(most))
      paid = PaidRefund { date, reason: refund.reason, principal, home: refund.home }
      record(edit records, "alder", refund.payment, paid)
    }
  }
}

// What the builder has paid, less what it has had back as overpaid or is listed to.
fn paid_toward(records: Records, report: Report) -> Money {
  payments = records.permits["alder"].payments.values()
  refunded = payments.flat_map(payment => payment.refunded).filter(paid => paid.reason is :overpaid)
  listed = report.refunds.filter(refund => refund.reason is :overpaid)
  payments.sum(payment => payment.amount)
    - refunded.sum(paid => paid.principal)
    - listed.sum(refund => refund.principal)
}

test "a builder is billed only for what it hasn't paid, or has had back as overpaid" (
  checks: [Thousands; 2],
  steps: [Step; 12],
) {
  var records = house_paid_with(checks)
  for at, step in steps {
    step.apply(edit records, day_of(at))
    report = reconcile(records, day_of(at))
    fee = report.fees[0]
    expect fee.unpaid == max(0, fee.amount - paid_toward(records, report))
    expect report.payments.flat_map(line => line.pays_for).sum(part => part.amount)
      == fee.amount - fee.unpaid
  }
}

// What the district has of the payments, apart from what's overpaid.
fn kept(records: Records, report: Report) -> Money {
  paid = records.permits["alder"].payments.values().flat_map(payment => payment.refunded)
  paid_toward(records, report)
    - paid.filter(each => each.reason is :unspent).sum(each => each.principal)
}

test "a lowered fee gives back just what the district has beyond it, however it was paid" (
  checks: [Thousands; 3],
  steps: [Step; 12],
) {
  var records = house_paid_with(checks)
  for at, step in steps {
    before = reconcile(records, day_of(at))
    step.apply(edit records, day_of(at))
    after = reconcile(records, day_of(at))
    if step is :redesign(price) and dollars(price) < before.fees[0].amount {
      expect kept(records, after) == min(kept(records, before), dollars(price))
    }
  }
}

test "a home that's removed and put back owes its whole fee" {
  var records = house_paid_with([4])
  return_unspent(edit records, "R-0", "2025-03-01", 1600, "lot 1")
  plan(edit records, "2025-06-01", [""])
  plan(edit records, "2025-07-01", ["4"])
  expect unpaid(records, "2026-01-01") == ["lot 1 owes 4000.00 of 4000.00"]
}

test "a home whose fee falls to nothing and rises again isn't billed for what went back unspent" {
  var records = district([("shed", 2020, 0)])
  plan(edit records, "2020-02-01", ["house"])
  pay(edit records, "R-0", "2020-02-01", 4000)
  return_unspent(edit records, "R-0", "2025-03-01", 1600, "lot 1")
  plan(edit records, "2025-06-01", ["shed"])
  plan(edit records, "2025-07-01", ["house"])
  expect unpaid(records, "2026-01-01") == ["lot 1 owes 2400.00 of 4000.00"]
}

test "a late overpaid refund is billed only as far as it leaves the lowered fee short" {
  var records = house_paid_with([4])
  plan(edit records, "2021-01-01", ["2"])
  plan(edit records, "2021-02-01", ["4"])
  return_unspent(edit records, "R-0", "2025-03-01", 1600, "lot 1")
  plan(edit records, "2025-06-01", ["3"])
  pay_back(edit records, "R-0", "2025-06-02", 600)
  expect unpaid(records, "2026-01-01").is_empty()
  pay_back(edit records, "R-0", "2025-06-03", 600)
  expect unpaid(records, "2026-01-01") == ["lot 1 owes 200.00 of 3000.00"]
}

test "the oldest money is shown as paying a lowered fee, whatever has gone back since" {
  var records = house_paid_with([2, 2])
  return_unspent(edit records, each("R-0", "R-1"), "2025-03-01", 2000, "lot 1")
  plan(edit records, "2025-06-01", ["3"])
  expect who_paid(records, "2025-06-01") == ["R-0 lot 1 2000.00", "R-1 lot 1 1000.00"]
}

test "a lowered fee frees the newest money that the district still has" {
  var records = house_paid_with([1, 2, 1])
  return_unspent(edit records, "R-2", "2025-03-01", 1000, "lot 1")
  plan(edit records, "2025-06-01", ["2"])
  expect outline(records, "2025-06-01").filter(line => line.contains("overpaid"))
    == ["R-1 overpaid 1000.00 + 160.03"]
  expect who_paid(records, "2025-06-01") == ["R-0 lot 1 1000.00", "R-1 lot 1 1000.00"]
}
