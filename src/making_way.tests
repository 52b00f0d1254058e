// Unmarked money that makes way for a marked payment.
import ./problems { Problem }
import ./records { Records }
import ./tiny { district, outline, pay, pay_back, pay_for, plan, who_paid, return_unspent, spend }

// R-1 pays for lot 1 on 2020-02-01, and the other lots are unpaid.
fn first_paid(kinds: [Str]) -> Records {
  var records = district()
  plan(edit records, "2020-02-01", kinds)
  pay(edit records, "R-1", "2020-02-01", 4000)
  records
}

test "unmarked money moves to the other homes, but no more than they have unpaid" {
  var records = first_paid(["house", "flat"])
  pay_for(edit records, "R-2", "2021-02-01", 4000, ["lot 1"])
  expect who_paid(records, "2021-02-01")
    == ["R-1 lot 1 3000.00", "R-1 lot 2 1000.00", "R-2 lot 1 1000.00"]
  expect outline(records, "2021-02-01")[0] == "R-2 overpaid 3000.00 + 0.00"
}

test "unmarked money makes way on its deadline, which it keeps, but not after" {
  var on_time = first_paid(["house", "house"]), late = first_paid(["house", "house"])
  pay_for(edit on_time, "R-2", "2025-02-01", 4000, ["lot 1"])
  expect who_paid(on_time, "2025-02-02") == ["R-1 lot 2 4000.00", "R-2 lot 1 4000.00"]
  expect outline(on_time, "2025-02-02")[0] == "R-1 unspent 4000.00 + 600.99"
  pay_for(edit late, "R-2", "2025-02-02", 4000, ["lot 1"])
  expect who_paid(late, "2025-02-02") == ["R-1 lot 1 4000.00"]
}

test "money makes way in a marked payment's homes in the order listed" {
  var records = district()
  plan(edit records, "2020-02-01", ["flat", "flat", "house"])
  pay(edit records, "R-1", "2020-02-01", 2000)
  pay_for(edit records, "R-2", "2020-03-01", 1200, ["lot 2", "lot 1"])
  expect who_paid(records, "2020-03-01")
    == ["R-1 lot 1 800.00", "R-1 lot 3 1200.00", "R-2 lot 1 200.00", "R-2 lot 2 1000.00"]
}

test "the newest payment makes way first, and the oldest then covers the first home in line" {
  var records = district()
  plan(edit records, "2020-02-01", ["house", "flat", "house"])
  pay(edit records, "R-9", "2020-02-01", 3000)
  pay(edit records, "R-8", "2020-03-01", 1000)
  pay_for(edit records, "R-7", "2020-04-01", 2000, ["lot 1"])
  expect who_paid(records, "2020-04-01")
    == ["R-9 lot 1 2000.00", "R-9 lot 2 1000.00", "R-8 lot 3 1000.00", "R-7 lot 1 2000.00"]
}

test "of two payments on one day, the one with the later id makes way first" {
  var records = district()
  plan(edit records, "2020-02-01", ["house", "flat"])
  for id in ["R-2", "R-3", "R-1"] { pay(edit records, id, "2020-02-01", 1000) }
  pay_for(edit records, "R-4", "2020-03-01", 2000, ["lot 1"])
  expect who_paid(records, "2020-03-01").has("R-3 lot 2 1000.00")
}

test "marked money doesn't make way, even if it has another home to go to" {
  var records = district()
  plan(edit records, "2020-02-01", ["house", "house"])
  pay_for(edit records, "R-1", "2020-02-01", 4000, ["lot 1", "lot 2"])
  pay_for(edit records, "R-2", "2020-03-01", 4000, ["lot 1"])
  expect who_paid(records, "2020-03-01") == ["R-1 lot 1 4000.00"]
}

test "nothing makes way for a marked payment after it has arrived" {
  var records = first_paid(["house"])
  pay_for(edit records, "R-2", "2020-03-01", 4000, ["lot 1"])
  plan(edit records, "2020-04-01", ["house", "house"])
  expect who_paid(records, "2020-04-01") == ["R-1 lot 1 4000.00"]
}

test "money that made way was never overpaid" {
  var records = first_paid(["house", "house"])
  pay_for(edit records, "R-2", "2020-03-01", 4000, ["lot 1"])
  pay_back(edit records, "R-1", "2020-03-01", 0.01)
  expect outline(records, "2020-03-01") fails Problem { reason: :refund_too_large, .. }
}

test "an overpayment that made way and is paid back late comes from the home that it moved to" {
  var records = district()
  plan(edit records, "2020-02-01", ["house"])
  pay(edit records, "R-1", "2020-02-01", 5000)
  plan(edit records, "2020-03-01", ["house", "flat", "flat"])
  pay_for(edit records, "R-2", "2020-04-01", 1000, ["lot 2"])
  pay_back(edit records, "R-1", "2020-05-01", 1000)
  expect who_paid(records, "2020-05-01") == ["R-1 lot 1 4000.00", "R-2 lot 2 1000.00"]
}

test "a late overpaid refund doesn't come from a charge in which its payment has made way" {
  var records = district([("row", 2020, 3000)])
  plan(edit records, "2020-02-01", ["flat"])
  pay(edit records, "R-1", "2020-02-01", 4000)
  plan(edit records, "2020-03-01", ["flat", "flat"])
  plan(edit records, "2020-04-01", ["row", "flat", "row"])
  pay_for(edit records, "R-2", "2020-05-01", 2000, ["lot 1"])
  pay_back(edit records, "R-1", "2020-06-01", 3000)
  expect who_paid(records, "2020-06-01") == ["R-1 lot 1 1000.00", "R-2 lot 1 2000.00"]
}

test "the home that money moved to in making way may have back what went unspent, and no more" {
  var records = first_paid(["house", "house"])
  pay_for(edit records, "R-2", "2020-03-01", 4000, ["lot 1"])
  spend(edit records, "2021-01-01", 1000)
  return_unspent(edit records, "R-1", "2025-02-02", 3000, "lot 2")
  expect outline(records, "2025-02-02")[0] == "R-1 spent 1000.00, held 0.00, refunded 3000.00"
  return_unspent(edit records, "R-1", "2025-02-02", 0.01, "lot 2")
  expect outline(records, "2025-02-02") fails Problem { reason: :refund_was_spent, .. }
}

test "money makes way even if the other homes have more unpaid than one amount can hold" {
  var records = district([("tower", 2020, 90_000_000_000_000_000)])
  plan(edit records, "2020-02-01", ["house", "tower", "tower"])
  pay(edit records, "R-1", "2020-02-01", 4000)
  pay_for(edit records, "R-2", "2020-03-01", 4000, ["lot 1"])
  expect who_paid(records, "2020-03-01") == ["R-1 lot 2 4000.00", "R-2 lot 1 4000.00"]
}
