// Overpaid refunds that were paid from checks which then bounced.
import ./impact_fees { reconcile }
import ./worlds { DrawnBounce, World, date_of, with_bounces }
import ./helpers { day, record }
import ./records { PaidRefund, Records }
import ./tiny { bounce, district, outline, pay, pay_back, plan, return_unspent }

test "a payer is listed for just what it has overpaid and not had back, whatever has bounced" (
  world: World,
  bounces: [DrawnBounce; 4],
  is_paid: [Bool; 8],
) {
  var records = with_bounces(world.records(), world.bounces(bounces))
  for tick in 0..8 {
    date = date_of(tick)
    report = reconcile(records, date)
    overpaid = report.refunds.filter(refund => refund.reason is :overpaid)
    for id, permit in records.permits {
      for payer in [permit.developer, "bank"] {
        var own = copy permit.payments
        own.retain((_, payment) => (payment.payer else permit.developer) == payer)
        lines = report.payments.filter(line => line.permit == id and own.has(line.payment))
        had_back = own.values().flat_map(payment => payment.refunded).sum(paid => paid.principal)
        brought = lines.sum(line => line.balance.collected)
        for_homes = lines.flat_map(line => line.pays_for).sum(part => part.amount)
        listed = overpaid.filter(refund => refund.permit == id and own.has(refund.payment))
        expect listed.sum(refund => refund.principal) == max(0, brought - for_homes - had_back)
      }
    }

    if not is_paid[tick] { continue }
    for refund in overpaid {
      paid = PaidRefund { date, reason: :overpaid, principal: refund.principal }
      record(edit records, refund.permit, refund.payment, paid)
    }
  }
}

// R-1 pays 5,000 for a 4,000 house, has 1,000 paid back, and bounces on 2020-03-20.
fn with_debt() -> Records {
  var records = district()
  plan(edit records, "2020-02-01", ["house"])
  pay(edit records, "R-1", "2020-03-02", 5000)
  pay_back(edit records, "R-1", "2020-03-10", 1000)
  bounce(edit records, "R-1", "2020-03-20")
  records
}

fn debts(records: Records, as_of: Str) -> List<Text> {
  reconcile(records, day(as_of)).owed_back.map(debt => "{debt.permit} {debt.payment} {debt.amount}")
}

test "a debt begins with the bounce, and counts the overpaid refunds paid so far" {
  var records = with_debt()
  pay_back(edit records, "R-1", "2020-03-25", 200)
  return_unspent(edit records, "R-1", "2025-04-01", 3800, none)
  expect debts(records, "2020-03-19").is_empty()
  expect debts(records, "2020-03-24") == ["alder R-1 1000.00"]
  expect debts(records, each("2020-03-25", "2026-01-01")) == ["alder R-1 1200.00"]
}

test "an ordinary payment repays a debt, once the fees are paid" {
  var records = with_debt()
  pay(edit records, "R-2", "2020-04-01", 4000)
  pay(edit records, "R-3", "2020-05-01", 1000)
  expect debts(records, "2020-04-30") == ["alder R-1 1000.00"]
  expect outline(records, "2020-05-01") == [
    "R-2 spent 0.00, held 4000.00, refunded 0.00",
    "R-3 spent 0.00, held 0.00, refunded 1000.00",
  ]
}

test "a debt is owed again if a plan uses its repayment, and isn't taken off an unspent refund" {
  var records = with_debt()
  records.rules.unspent_goes_to = :payer
  pay(edit records, "R-2", "2020-04-01", 5000)
  plan(edit records, "2020-05-01", ["house", "flat"])
  expect debts(records, "2026-01-01") == ["alder R-1 1000.00"]
  expect reconcile(records, day("2026-01-01")).refunds.map(refund => refund.principal) == [5000]
}

test "the oldest check's debt is paid off first, whatever its id or the day that it bounced" {
  var records = with_debt()
  for (id, date) in [("R-0", "2020-03-03"), ("R-9", "2020-03-01")] {
    pay(edit records, id, date, 500)
    pay_back(edit records, id, date, 500)
    bounce(edit records, id, if id == "R-0" { "2020-03-15" } else { "2020-03-25" })
  }

  expect debts(records, "2020-03-31")
    == ["alder R-9 500.00", "alder R-1 1000.00", "alder R-0 500.00"]
  pay(edit records, "R-2", "2020-04-01", 4600)
  expect debts(records, "2020-04-01") == ["alder R-1 900.00", "alder R-0 500.00"]
}

test "a debt isn't taken off the payer's refunds on another permit" {
  var records = with_debt()
  records.permits["birch"] = records.permits["alder"]
  pay(edit records, "R-2", "2020-04-01", 5000)
  expect debts(records, "2020-04-01") == ["birch R-1 1000.00"]
}

test "a debt that's too large is refused" {
  var records = with_debt()
  pay_back(edit records, "R-1", "2020-03-25", 92233720368547758.07)
  expect debts(records, "2020-04-01") fails Problem {
    place: "permit alder, payment R-1",
    reason: :too_large,
  }
}
