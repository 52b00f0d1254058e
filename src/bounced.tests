// Checks that the bank returns.
import ./helpers { day, refusal }
import ./money { Money }
import ./problems { Problem }
import ./records { Records }
import ./tiny { before_all, bounce, district, outline, pay, pay_back, pay_for, plan, renumber }
import ./tiny { return_unspent, spend, too_large, who_paid }

// R-1 pays this much toward a house on 2020-02-01, and bounces on 2020-02-20.
fn with_bad_check(amount: Money = 4000) -> Records {
  var records = district([("house", 2021, 6000)])
  plan(edit records, "2020-02-01", ["house"])
  pay(edit records, "R-1", "2020-02-01", amount)
  bounce(edit records, "R-1", "2020-02-20")
  records
}

test "a check counts until the day that it bounces" {
  expect outline(with_bad_check(), "2020-02-19") == ["R-1 spent 0.00, held 4000.00, refunded 0.00"]
  expect outline(with_bad_check(), "2020-02-20") == ["lot 1 owes 4000.00 of 4000.00"]
}

test "a bounced check's replacement pays the same fee, and has its own deadline" {
  var records = with_bad_check()
  pay(edit records, "R-2", "2021-06-01", 4000)
  expect outline(records, "2026-06-01") == ["R-2 spent 0.00, held 4000.00, refunded 0.00"]
}

test "a replacement that came before the bounce is overpaid only until then" {
  var records = with_bad_check()
  pay(edit records, "R-2", "2020-02-19", 4000)
  expect outline(records, "2020-02-19")[0] == "R-2 overpaid 4000.00 + 0.00"
  expect outline(records, "2020-02-20") == ["R-2 spent 0.00, held 4000.00, refunded 0.00"]
}

test "money that made way for a bounced check is back where it was" {
  var records = district()
  plan(edit records, "2020-02-01", ["house", "house"])
  pay(edit records, "R-1", "2020-02-01", 4000)
  pay_for(edit records, "R-2", "2020-03-01", 4000, ["lot 1"])
  bounce(edit records, "R-2", "2020-03-10")
  expect who_paid(records, "2020-03-09") == ["R-1 lot 2 4000.00", "R-2 lot 1 4000.00"]
  expect who_paid(records, "2020-03-10") == ["R-1 lot 1 4000.00"]
}

test "a bounced check's own overpaid refunds are owed back" {
  var records = with_bad_check(5000)
  pay_back(edit records, "R-1", each("2020-02-10", "2020-02-20", "2020-02-25"), 1000)
  expect outline(records, "2020-03-01")
    == ["lot 1 owes 4000.00 of 4000.00", "Alder Homes owes back 1000.00 of R-1"]
}

test "a check may bounce on its own date, but not before" {
  var records = with_bad_check()
  bounce(edit records, "R-1", "2020-02-01")
  expect outline(records, "2020-02-01") == ["lot 1 owes 4000.00 of 4000.00"]
  bounce(edit records, "R-1", "2020-01-31")
  expect refusal(records, before_all)?.text()
    == "permit alder, payment R-1: it can't have bounced before its own date"
}

test "a bounced check's homes are still checked" {
  var records = with_bad_check()
  pay_for(edit records, "R-2", "2020-03-01", 4000, ["lot 9"])
  bounce(edit records, "R-2", "2020-03-01")
  expect outline(records, each("2020-01-01", "2020-04-01")) fails Problem {
    place: "permit alder, payment R-2, home lot 9",
    reason: :unknown_home,
  }
}

// R-2 pays the same fee again, so all of it is overpaid until R-1 bounces.
fn paid_twice() -> Records {
  var records = with_bad_check()
  pay(edit records, "R-2", "2020-02-05", 4000)
  records
}

test "what a bounced check made overpaid may be paid back on any day, and then pays for no home" {
  var records = paid_twice()
  expect outline(records, "2020-02-05")[0] == "R-2 overpaid 4000.00 + 0.00"
  pay_back(edit records, "R-2", each("2020-02-05", "2020-02-20", "2027-01-01"), 4000)
  expect outline(records, "2027-01-01")
    == ["lot 1 owes 4000.00 of 4000.00", "R-2 spent 0.00, held 0.00, refunded 4000.00"]
}

test "what a bounced check made overpaid can't be paid back twice, or for more than it was" {
  var records = with_bad_check(1000)
  pay(edit records, "R-2", "2020-02-05", 4000)
  pay_back(edit records, "R-2", "2020-02-10", 600)
  pay_back(edit records, "R-2", "2020-02-25", 400)
  pay_back(edit records, "R-2", "2020-02-26", 0.01)
  expect outline(records, "2020-02-25")[0] == "lot 1 owes 1000.00 of 4000.00"
  expect refusal(records, day("2020-02-26")) == too_large("R-2", "2020-02-26")
}

test "a second bounce doesn't let any more be paid back as overpaid" {
  var records = with_bad_check(1000)
  pay(edit records, "R-2", "2020-02-05", 4000)
  pay(edit records, "R-3", "2020-03-01", 1)
  bounce(edit records, "R-3", "2020-03-20")
  pay_back(edit records, "R-2", "2020-03-25", 1000)
  pay_back(edit records, "R-2", "2020-03-26", 0.01)
  expect refusal(records, day("2020-03-26")) == too_large("R-2", "2020-03-26")
}

test "a later bounce, and a bad refund before it, play no part in an earlier report" {
  var records = paid_twice()
  pay_back(edit records, "R-2", "2020-02-10", 4000)
  pay_back(edit records, "R-2", "2020-03-10", 1)
  pay(edit records, "R-3", "2020-03-01", 4000)
  bounce(edit records, "R-3", "2020-03-20")
  expect who_paid(records, "2020-03-09") == ["R-3 lot 1 4000.00"]
}

test "a bounce doesn't let money be paid back before it was overpaid" {
  var records = district()
  plan(edit records, "2020-02-01", ["house", "house"])
  for id in ["R-1", "R-2"] { pay(edit records, id, "2020-02-01", 4000) }
  plan(edit records, "2020-02-10", ["house"])
  bounce(edit records, "R-1", "2020-02-20")
  pay_back(edit records, "R-2", "2020-02-09", 4000)
  expect refusal(records, day("2020-03-01")) == too_large("R-2", "2020-02-09")
}

test "a payment on or after the day of the bounce was overpaid, until the bounce was entered" {
  var records = with_bad_check(1000)
  date = each("2020-02-20", "2020-02-25")
  pay(edit records, "R-2", date, 4000)
  pay_back(edit records, "R-2", date, 1000)
  pay_back(edit records, "R-2", "2020-03-02", 0.01)
  expect outline(records, "2020-03-01")[0] == "lot 1 owes 1000.00 of 4000.00"
  expect refusal(records, day("2020-03-02")) == too_large("R-2", "2020-03-02")
}

test "a payment made after a bounce can't be paid back before it would have been overpaid" {
  var records = with_bad_check()
  plan(edit records, "2020-02-10", ["house", "house"])
  pay(edit records, "R-2", "2020-02-25", 4000)
  plan(edit records, "2020-03-10", ["house"])
  pay_back(edit records, "R-2", "2020-03-09", 4000)
  expect refusal(records, day("2020-04-01")) == too_large("R-2", "2020-03-09")
}

test "a refund is vouched for, though another payment's is good only with the bounce entered" {
  var records = with_bad_check()
  plan(edit records, "2020-02-10", ["house", "house"])
  pay(edit records, "R-3", "2020-02-25", 4000)
  plan(edit records, "2025-03-01", ["", "house"])
  pay_back(edit records, "R-3", "2025-03-02", 4000)
  pay(edit records, "R-2", "2025-03-03", 4000)
  pay_back(edit records, "R-2", "2025-03-04", 4000)
  expect outline(records, "2025-03-04").has("lot 2 owes 4000.00 of 4000.00")
}

test "a refund is vouched for, though the bounced check's own refund was never due" {
  var records = with_bad_check()
  pay_back(edit records, "R-1", "2020-02-10", 1)
  pay(edit records, "R-2", "2020-02-20", 4000)
  pay_back(edit records, "R-2", "2020-02-22", 4000)
  expect refusal(records, day("2020-03-01")) is none
}

test "an overpaid refund stands when the replacement bounces too, and the next check pays" {
  var records = paid_twice()
  pay_back(edit records, "R-2", each("2020-02-10", "2020-03-25"), 4000)
  pay(edit records, "R-3", "2020-03-01", 4000)
  bounce(edit records, "R-3", "2020-03-20")
  pay(edit records, "R-4", "2020-04-01", 4000)
  expect who_paid(records, "2020-03-31").is_empty()
  expect who_paid(records, "2020-04-01") == ["R-4 lot 1 4000.00"]
}

test "a refund that a bounce allows comes from the charges that were paid most recently" {
  var records = district()
  plan(edit records, "2020-02-01", ["flat", "house"])
  pay(edit records, "R-1", "2020-02-01", 500)
  pay(edit records, "R-2", "2020-02-02", 5000)
  plan(edit records, "2020-02-10", ["house", "flat"])
  renumber(edit records, "2020-02-15", "lot 1", "lot 9", "house")
  bounce(edit records, "R-1", each("2020-02-20", "2020-02-01"))
  pay_back(edit records, "R-2", "2020-02-25", 500)
  expect who_paid(records, "2020-02-25") == ["R-2 lot 2 1000.00", "R-2 lot 9 3500.00"]
}

test "a check that bounces on the calendar's first day has no earlier report" {
  var records = paid_twice()
  first = "0000-01-01"
  pay(edit records, "R-0", first, 1)
  bounce(edit records, "R-0", first)
  pay_back(edit records, "R-2", "2020-02-10", 4000)
  expect outline(records, "2020-03-01")[0] == "lot 1 owes 4000.00 of 4000.00"
}

// R-2 is 1,000 overpaid until R-1 bounces. Without R-1, that money pays for lot 2.
fn with_two_lots(bounced: Str) -> Records {
  var records = district()
  plan(edit records, "2020-02-01", ["house", "flat"])
  pay_for(edit records, "R-1", "2020-02-01", 1000, ["lot 2"])
  pay(edit records, "R-2", "2020-02-05", 5000)
  bounce(edit records, "R-1", bounced)
  records
}

test "what's carried over a bounce can't be paid back once its new home's owner has had it" {
  var records = with_two_lots(each("2020-02-20", "2025-03-01"))
  return_unspent(edit records, "R-2", "2025-03-01", each<Money>(1000, 0.01), "lot 2")
  pay_back(edit records, "R-2", "2025-04-01", 1000)
  expect refusal(records, day("2025-04-01")) == too_large("R-2", "2025-04-01")
}

test "what's carried over a bounce can be paid back if only other money has gone back unspent" {
  var records = with_two_lots("2020-02-20")
  return_unspent(edit records, "R-2", "2025-03-01", 4000, "lot 1")
  pay_back(edit records, "R-2", "2025-04-01", 1000)
  expect who_paid(records, "2025-04-01") == ["R-2 lot 1 4000.00"]
}

test "what's carried over comes from the latest charge, after other money has gone back unspent" {
  var records = with_two_lots("2020-02-20")
  records.permits["alder"].payments["R-1"].amount = 2000
  records.permits["alder"].payments["R-1"].homes = none
  return_unspent(edit records, "R-2", "2025-03-01", 100, "lot 1")
  pay_back(edit records, "R-2", "2025-04-01", 600)
  expect who_paid(records, "2025-04-01") == ["R-2 lot 1 4000.00", "R-2 lot 2 400.00"]
}

test "unspent money that went back before the bounce was no part of the overpayment" {
  var records = with_two_lots("2025-03-02")
  return_unspent(edit records, "R-2", "2025-03-01", 4000, none)
  pay_back(edit records, "R-2", each("2025-03-01", "2025-04-01"), 1000)
  expect outline(records, "2025-04-01").last() == "R-2 spent 0.00, held 0.00, refunded 5000.00"
}

test "a refund that a bounce allows passes over what has gone back of the latest charge" {
  var records = with_two_lots("2020-02-01")
  records.permits["alder"].payments["R-1"].amount = 2000
  records.permits["alder"].payments["R-1"].homes = none
  return_unspent(edit records, "R-2", "2025-03-01", 400, "lot 2")
  pay_back(edit records, "R-2", "2025-04-01", 2000)
  expect who_paid(records, "2025-04-01") == ["R-2 lot 1 2600.00", "R-2 lot 2 400.00"]
}

test "a payer's refund that a bounce allows comes from the latest charge, though that went back" {
  var records = with_two_lots(each("2020-02-01", "2020-02-20", "2025-03-01"))
  records.rules.unspent_goes_to = :payer
  return_unspent(edit records, "R-2", "2025-03-01", 1600, none)
  pay_back(edit records, "R-2", "2025-04-01", 1000)
  expect who_paid(records, "2025-04-01") == ["R-2 lot 1 4000.00"]
}

test "a later bounce doesn't bring back an overpayment that has gone back unspent" {
  var records = with_two_lots("2020-02-20")
  return_unspent(edit records, "R-2", "2025-03-01", 1000, "lot 2")
  pay(edit records, "R-3", "2025-03-10", 1)
  bounce(edit records, "R-3", "2025-03-20")
  pay_back(edit records, "R-2", "2025-04-01", 1000)
  expect refusal(records, day("2025-04-01")) == too_large("R-2", "2025-04-01")
}

test "an unspent refund is judged as if a bounced check had never been made" {
  var records = district()
  plan(edit records, "2020-02-01", ["house", "house"])
  pay(edit records, "R-2", "2020-02-05", 4000)
  pay_for(edit records, "R-3", "2025-02-01", 4000, ["lot 1"])
  bounce(edit records, "R-3", "2025-03-02")
  var unnamed = copy records
  return_unspent(edit records, "R-2", "2025-03-01", 4000, "lot 2")
  expect refusal(records, day("2025-03-01")) is none
  expect refusal(records, day("2025-03-02")) == too_large("R-2", "2025-03-01")
  return_unspent(edit unnamed, "R-2", "2025-03-01", 4000, none)
  expect who_paid(unnamed, "2025-03-02") == ["R-2 lot 1 4000.00"]
}

test "an unspent refund needs despite_spending if a bounced check had covered the spending" {
  var records = with_two_lots("2025-03-02")
  spend(edit records, "2021-01-01", 1000)
  pay_back(edit records, "R-2", "2020-03-01", 1000)
  return_unspent(edit records, "R-2", "2025-03-01", 4000, "lot 1")
  expect refusal(records, day("2025-03-01")) is none
  expect refusal(records, day("2025-03-02"))?.reason == :refund_was_spent
  records.permits["alder"].payments["R-2"].refunded[1].despite_spending = true
  expect outline(records, "2025-03-02").has("annex lacks 1000.00")
}

// R-3 is 1,000 overpaid, but only after the last bounce. That goes to lot 2, and then the rest
// moves to lot 3. R-2's refund is there so that the permit needs an allowance for a bounce.
test "a payment that carries nothing over a bounce isn't held to its latest charges" {
  var records = paid_twice()
  records.rules.unspent_goes_to = :payer
  pay_back(edit records, "R-2", "2020-02-10", 4000)
  plan(edit records, "2020-02-25", ["house", "flat"])
  pay(edit records, "R-3", "2020-03-01", 5000)
  if each(false, true) {
    pay(edit records, "R-4", "2020-03-10", 1)
    bounce(edit records, "R-4", "2020-03-20")
  }

  plan(edit records, "2020-03-25", ["house"])
  plan(edit records, "2020-04-01", ["house", "flat"])
  plan(edit records, "2020-05-01", ["", "flat", "house"])
  return_unspent(edit records, "R-3", "2025-04-01", 4000, "lot 3")
  pay_back(edit records, "R-3", "2025-05-01", 1000)
  expect who_paid(records, "2025-05-01") == ["R-3 lot 3 4000.00"]
}

// If R-2's overpayment is carried over, its refund takes 1,000 from lot 2. If it's only vouched
// for, it takes the place of what went back for lot 3, and lot 2 keeps more.
test "an unspent refund that's good only with nothing carried over a bounce is accepted" {
  var records = district()
  records.rules.unspent_goes_to = :payer
  plan(edit records, "2020-02-01", ["house", "house", "house"])
  pay(edit records, "R-1", "2020-02-01", 8000)
  pay(edit records, "R-2", "2020-02-05", 12000)
  bounce(edit records, "R-1", "2020-02-20")
  return_unspent(edit records, "R-2", "2025-03-01", 1000, "lot 3")
  plan(edit records, "2025-03-10", ["house", "house"])
  pay_back(edit records, "R-2", "2025-04-01", 4000)
  expect who_paid(records, "2025-04-01") == ["R-2 lot 1 4000.00", "R-2 lot 2 3000.00"]
  return_unspent(edit records, "R-2", "2025-05-01", 3500, "lot 2")
  expect who_paid(records, "2025-05-01") == ["R-2 lot 1 4000.00", "R-2 lot 2 4000.00"]
}
