// Payments that name their homes.
import ./helpers { refusal }
import ./impact_fees { reconcile }
import ./records { Records }
import ./tiny { before_all, district, outline, pay, pay_back, pay_for, plan, who_paid }
import ./worlds { Tick, World, date_of }

fn houses(count: Size) -> Records {
  var records = district()
  plan(edit records, "2020-02-01", List<Str>.filled(count, "house"))
  records
}

fn overpaid(records: Records, as_of: Str) -> List<Text> {
  outline(records, as_of)
    .filter(line => line.contains(" overpaid "))
    .map(line => Text(line.cut('+').0.trim()))
}

test "a marked payment pays for its homes in the order listed" {
  var records = houses(3)
  pay_for(edit records, "R-1", "2020-03-01", 5000, ["lot 3", "lot 2"])
  expect who_paid(records, "2020-03-01") == ["R-1 lot 2 1000.00", "R-1 lot 3 4000.00"]
}

test "the rest of a marked payment is overpaid, and unmarked money passes its homes by" {
  var records = houses(3)
  pay_for(edit records, "R-1", "2020-03-01", 5000, ["lot 1"])
  pay(edit records, "R-2", "2020-04-01", 4000)
  expect who_paid(records, "2020-04-01") == ["R-1 lot 1 4000.00", "R-2 lot 2 4000.00"]
  expect overpaid(records, "2020-04-01") == ["R-1 overpaid 1000.00"]
}

test "marked money that a lowered fee frees goes only to its own homes" {
  var records = houses(3)
  pay_for(edit records, "R-1", "2020-03-01", 4000, ["lot 1", "lot 3"])
  plan(edit records, "2020-04-01", ["flat", "house", "flat"])
  expect who_paid(records, "2020-04-01") == ["R-1 lot 1 1000.00", "R-1 lot 3 1000.00"]
  expect overpaid(records, "2020-04-01") == ["R-1 overpaid 2000.00"]
}

test "a marked payment pays for a home that a later plan adds, but not after its deadline" {
  var records = houses(1)
  pay_for(edit records, "R-1", "2020-03-01", 2000, ["lot 2", "lot 3"])
  plan(edit records, "2025-03-01", ["house", "flat"])
  plan(edit records, "2025-03-02", ["house", "flat", "flat"])
  expect who_paid(records, "2025-02-28").is_empty()
  expect who_paid(records, "2025-03-02") == ["R-1 lot 2 1000.00"]
}

test "a marked payment pays for a home that's removed and put back" {
  var records = houses(2)
  pay_for(edit records, "R-1", "2020-03-01", 4000, ["lot 2"])
  plan(edit records, "2020-04-01", ["house"])
  plan(edit records, "2020-05-01", ["house", "flat"])
  expect who_paid(records, "2020-05-01") == ["R-1 lot 2 1000.00"]
}

test "overpaid money covers charges with the marked first, and the oldest first of each kind" {
  var records = district()
  pay(edit records, "R-4", "2020-01-01", 3000)
  pay_for(edit records, "R-3", "2020-01-02", 3000, ["lot 1"])
  pay(edit records, "R-2", "2020-01-03", 3000)
  pay_for(edit records, "R-1", "2020-01-04", 3000, ["lot 1"])
  plan(edit records, "2020-02-01", ["house", "house"])
  expect who_paid(records, "2020-02-01")
    == ["R-4 lot 2 3000.00", "R-3 lot 1 3000.00", "R-2 lot 2 1000.00", "R-1 lot 1 1000.00"]
}

test "marked money goes first to a charge that a late refund leaves unpaid" {
  var records = houses(1)
  pay(edit records, "R-1", "2020-02-01", 5000)
  plan(edit records, "2020-03-01", ["house", "flat"])
  pay(edit records, "R-2", "2020-04-01", 1000)
  pay_for(edit records, "R-3", "2020-05-01", 600, ["lot 2"])
  pay_back(edit records, "R-1", "2020-06-01", 1000)
  expect who_paid(records, "2020-06-01")
    == ["R-1 lot 1 4000.00", "R-2 lot 2 400.00", "R-3 lot 2 600.00"]
}

test "a list of homes that's empty, unknown or repeated is refused" {
  (homes, message) = each<(List<Str>, Str)>(
    ([], "permit alder, payment R-1: its list of homes is empty"),
    (
      ["lot 1", "lot 9"],
      "permit alder, payment R-1, home lot 9: the home isn't in any of the permit's plans",
    ),
    (["lot 1", "lot 2", "lot 1"], "permit alder, payment R-1, home lot 1: the home is named twice"),
  )
  var records = houses(2)
  pay_for(edit records, "R-1", "2020-03-01", 0, homes)
  expect refusal(records, before_all)?.text() == Text(message)
}

test "no other home is paid for by a marked payment, or has its money refunded to it" (
  world: World,
  now: Tick,
) {
  records = world.records()
  report = reconcile(records, date_of(now))
  for line in report.payments {
    named = records.permits.get(line.permit)?.payments.get(line.payment)?.homes else continue
    expect line.pays_for.all(part => named.has(part.home))
    for refund in report.refunds {
      if (refund.permit, refund.payment) == (line.permit, line.payment)
          and refund.home is some(home) {
        expect named.has(home)
      }
    }
  }
}
