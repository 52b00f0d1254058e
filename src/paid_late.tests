// Overpayments that are paid back after a plan has used them.
import ./helpers { day, refusal }
import ./money { Money }
import ./problems { Problem }
import ./records { Payment, Permit, Records }
import ./tiny { after_all, bounce, district, outline, pay, pay_back, plan, return_unspent, spend }
import ./tiny { too_large, unpaid, who_paid }

// R-1 is 1,000 more than lot 1's fee, until a plan adds lot 2.
fn with_second_house() -> Records {
  var records = district()
  plan(edit records, "2020-02-01", ["house"])
  pay(edit records, "R-1", "2020-02-01", 5000)
  plan(edit records, "2020-06-01", ["house", "house"])
  records
}

test "an overpayment may be paid back after a plan has used it, and leaves that charge unpaid" {
  var records = with_second_house()
  pay_back(edit records, "R-1", "2020-06-05", 1000)
  expect outline(records, "2020-06-04")[1] == "lot 2 owes 3000.00 of 4000.00"
  expect outline(records, "2020-07-01") == [
    "lot 2 raised on 2020-06-01 by 4000.00",
    "lot 2 owes 4000.00 of 4000.00",
    "R-1 spent 0.00, held 4000.00, refunded 1000.00",
  ]
}

test "an overpayment that a plan has used can't be paid back twice, or for more than it was" {
  var twice = with_second_house(), larger = with_second_house()
  pay_back(edit twice, "R-1", "2020-06-05", 1000)
  pay_back(edit twice, "R-1", "2020-06-08", 1000)
  expect refusal(twice, after_all) == too_large("R-1", "2020-06-08")
  pay_back(edit larger, "R-1", "2020-06-05", 1000.01)
  expect refusal(larger, after_all) == too_large("R-1", "2020-06-05")
}

test "money that's overpaid twice goes back once" {
  var records = with_second_house()
  plan(edit records, "2020-06-02", ["house"])
  plan(edit records, "2020-06-03", ["house", "house"])
  pay_back(edit records, "R-1", "2020-06-05", 1000.01)
  expect refusal(records, after_all) == too_large("R-1", "2020-06-05")
}

test "money that a plan frees and uses at once was never overpaid" {
  var records = with_second_house()
  plan(edit records, "2020-06-02", ["", "house", "house"])
  pay_back(edit records, "R-1", "2020-06-05", 1000.01)
  expect refusal(records, after_all) == too_large("R-1", "2020-06-05")
}

test "a late refund comes first from what's still overpaid, and spending is matched again" {
  var records = district()
  plan(edit records, "2020-02-01", ["", "house"])
  pay(edit records, "R-1", "2020-02-01", 5500)
  plan(edit records, "2020-06-01", ["flat", "house"])
  pay_back(edit records, "R-1", "2020-06-05", 1200)
  spend(edit records, "2020-06-03", 4800)
  expect outline(records, "2020-07-01") == [
    "lot 1 raised on 2020-06-01 by 1000.00",
    "lot 1 owes 700.00 of 1000.00",
    "annex lacks 500.00",
    "R-1 spent 4300.00, held 0.00, refunded 1200.00",
  ]
}

// R-1 is 3,000 more than lot 1's fee. Of that, 1,000 goes to lot 2, and then the rest to lot 1.
fn with_two_additions() -> Records {
  var records = district([("row", 2020, 3000)])
  plan(edit records, "2020-02-01", ["flat"])
  pay(edit records, "R-1", "2020-02-01", 4000)
  plan(edit records, "2020-03-01", ["flat", "flat"])
  plan(edit records, "2020-04-01", ["row", "flat"])
  records
}

test "a late refund comes from the latest charges, whichever home joined first" {
  var records = with_two_additions()
  pay_back(edit records, "R-1", "2020-06-05", 2300)
  expect unpaid(records, "2020-06-05")
    == ["lot 1 owes 2000.00 of 3000.00", "lot 2 owes 300.00 of 1000.00"]
}

test "a late refund doesn't come from a charge that a later plan undid" {
  var records = with_two_additions()
  plan(edit records, "2020-05-01", ["flat", "flat"])
  pay_back(edit records, "R-1", "2020-06-05", 2300)
  expect unpaid(records, "2020-06-05") == ["lot 2 owes 300.00 of 1000.00"]
}

test "a late refund doesn't come from a charge that was undone after a newer one was paid" {
  var records = district([("row", 2020, 3000)])
  plan(edit records, "2020-02-01", ["flat"])
  pay(edit records, "R-1", "2020-02-01", 5000)
  plan(edit records, "2020-03-01", ["flat", "flat"])
  plan(edit records, "2020-04-01", ["row", "flat", "flat"])
  plan(edit records, "2020-05-01", ["flat", "flat", "flat"])
  pay_back(edit records, "R-1", "2020-06-05", 3500)
  expect unpaid(records, "2020-06-05")
    == ["lot 2 owes 500.00 of 1000.00", "lot 3 owes 1000.00 of 1000.00"]
}

test "other overpaid money covers what a late refund leaves unpaid, and may itself be paid back" {
  var records = with_second_house()
  pay(edit records, "R-2", "2020-06-02", 3600)
  pay_back(edit records, "R-1", "2020-06-05", 1000)
  expect outline(records, "2020-06-05")[1..] == [
    "lot 2 owes 400.00 of 4000.00",
    "R-1 spent 0.00, held 4000.00, refunded 1000.00",
    "R-2 spent 0.00, held 3600.00, refunded 0.00",
  ]

  pay_back(edit records, "R-2", each("2020-06-05", "2020-06-06"), 600)
  expect unpaid(records, "2020-06-06") == ["lot 2 owes 1000.00 of 4000.00"]
  pay(edit records, "R-3", "2020-06-07", 1000)
  expect unpaid(records, "2020-06-07").is_empty()
}

test "overpaid money that's past its deadline doesn't cover what a late refund leaves unpaid" {
  var records = with_second_house()
  pay(edit records, "R-2", "2020-06-02", 3600)
  pay_back(edit records, "R-1", "2025-06-03", 1000)
  expect unpaid(records, "2025-06-03") == ["lot 2 owes 1000.00 of 4000.00"]
}

test "a late refund is refused if its money went back unspent, even if its home is then removed" {
  var records = with_second_house()
  (home, principal) = each<(Text?, Money)>((none, 5000), ("lot 2", 1000), ("lot 2", 0.01))
  return_unspent(edit records, "R-1", "2025-03-01", principal, home)
  if each(false, true) { plan(edit records, "2025-03-02", ["house"]) }
  pay_back(edit records, "R-1", "2025-04-01", 1000)
  expect refusal(records, after_all) == too_large("R-1", "2025-04-01")
}

test "a late refund can't come from a charge paid before an earlier overpayment went back" {
  var records = district()
  plan(edit records, "2020-02-01", ["house"])
  pay(edit records, "R-1", "2020-02-01", 5000)
  plan(edit records, "2020-03-01", ["flat", "flat"])
  pay_back(edit records, "R-1", "2020-03-02", 3000)
  plan(edit records, "2020-04-01", ["", "flat"])
  plan(edit records, "2020-05-01", ["", "flat", "flat"])
  return_unspent(edit records, "R-1", "2025-03-01", 1000, "lot 3")
  pay_back(edit records, "R-1", "2025-04-01", 1000)
  expect refusal(records, after_all) == too_large("R-1", "2025-04-01")
}

test "a late refund is accepted if only other money has gone back unspent" {
  var records = with_second_house()
  return_unspent(edit records, "R-1", "2025-03-01", 4000, "lot 1")
  pay_back(edit records, "R-1", "2025-04-01", 1000)
  expect outline(records, "2025-04-01")[1..]
    == ["lot 2 owes 4000.00 of 4000.00", "R-1 spent 0.00, held 0.00, refunded 5000.00"]
}

test "the part of an overpayment that hasn't gone back unspent may still be paid" {
  var records = with_two_additions()
  return_unspent(edit records, "R-1", "2025-03-01", 3000, "lot 1")
  pay_back(edit records, "R-1", "2025-04-01", 1000)
  expect unpaid(records, "2025-04-01") == ["lot 2 owes 1000.00 of 1000.00"]
}

test "an overpayment that has been paid back can't go back again as unspent" {
  var records = with_second_house()
  pay_back(edit records, "R-1", each("2020-06-05", "2025-02-02"), 1000)
  return_unspent(edit records, "R-1", "2025-03-01", 0.01, "lot 2")
  expect refusal(records, after_all) == too_large("R-1", "2025-03-01")
}

test "an overpaid refund counts as gone on the deadline, unless it's paid after that" {
  var records = with_second_house()
  spend(edit records, "2021-01-01", 2500)

  // As the report listed it on the day after the deadline.
  return_unspent(edit records, "R-1", "2025-03-01", 2000, "lot 1")
  var on_time = copy records
  pay_back(edit on_time, "R-1", "2025-02-01", 1000)
  expect refusal(on_time, after_all)
    == Problem { ..too_large("R-1", "2025-03-01"), reason: :refund_was_spent }
  pay_back(edit records, "R-1", "2025-02-03", 1000)
  expect refusal(records, after_all) is none
}

test "a payment still pays for a home once it has gone back unspent, but not once it's overpaid" {
  var records = with_second_house()
  return_unspent(edit records, "R-1", "2025-03-01", 4000, "lot 1")
  pay_back(edit records, "R-1", "2025-04-01", 1000)
  expect who_paid(records, "2025-03-31") == ["R-1 lot 1 4000.00", "R-1 lot 2 1000.00"]
  expect who_paid(records, "2025-04-01") == ["R-1 lot 1 4000.00"]
}

// Unspent fees go to the payer. Of R-1's 5,000, 2,400 is spent, and this much goes back unspent.
fn with_payer_paid(principal: Money, home: Text? = none) -> Records {
  var records = with_second_house()
  records.rules.unspent_goes_to = :payer
  spend(edit records, "2021-01-01", 2400)
  return_unspent(edit records, "R-1", "2025-03-01", principal, home)
  records
}

test "a payer's two refunds may be paid in either order, and the overpayment in parts" {
  var records = with_payer_paid(1600)
  date = each("2025-02-15", "2025-03-01", "2025-04-01")
  for part in each<List<Money>>([1000], [600, 400], [900, 100]) {
    pay_back(edit records, "R-1", date, part)
  }

  expect outline(records, "2025-04-01")[1..]
    == ["lot 2 owes 4000.00 of 4000.00", "R-1 spent 2400.00, held 0.00, refunded 2600.00"]
}

test "a payer's overpayment may be paid after an unspent refund that named the home it went to" {
  var records = with_payer_paid(520, "lot 2")
  pay_back(edit records, "R-1", "2025-04-01", 1000)
  expect who_paid(records, "2025-04-01") == ["R-1 lot 1 4000.00"]
}

test "a payer's overpayment may be paid after an unspent refund, though its home is removed" {
  var records = with_payer_paid(1600)
  plan(edit records, "2025-03-02", ["house"])
  pay_back(edit records, "R-1", "2025-04-01", 1000)
  expect outline(records, "2025-04-01")[2..] == ["R-1 spent 2400.00, held 0.00, refunded 2600.00"]
}

test "a payer's late refund is refused if it's no longer owed that much, or never overpaid it" {
  (unspent, overpaid) = each<(Money, Money)>((2600, 1000), (1600.01, 1000), (1000, 1000.01))
  var records = with_payer_paid(unspent)
  pay_back(edit records, "R-1", "2025-04-01", overpaid)
  expect refusal(records, after_all) == too_large("R-1", "2025-04-01")
}

test "another permit's bounce doesn't undo a payer's late refund, though the money is now spent" {
  var records = with_payer_paid(1600)
  records.permits["birch"] = Permit {
    ..records.permits["alder"],
    payments: Map.of_pairs([
      ("R-0", Payment { date: day("2020-01-15"), amount: 500, bounced: day("2025-05-01") }),
    ]),
  }

  records.projects["annex"].spending[0].amount = 2900
  pay_back(edit records, "R-1", "2025-04-01", 1000)
  expect refusal(records, after_all) is none
  records.permits["birch"].payments["R-0"].bounced = day("2025-02-01")
  expect refusal(records, after_all) == too_large("R-1", "2025-04-01")
}

test "a bounce between a payer's two refunds doesn't make the later one come from another home" {
  var records = with_payer_paid(1600)
  pay(edit records, "R-2", "2025-03-10", 1)
  bounce(edit records, "R-2", "2025-03-20")
  pay_back(edit records, "R-1", "2025-04-01", 1000)
  expect who_paid(records, "2025-04-01") == ["R-1 lot 1 4000.00"]
}

test "a bounce after an unspent refund lets a late overpaid one come out of another home's money" {
  var records = with_second_house()
  return_unspent(edit records, "R-1", "2025-03-01", 400, "lot 2")
  pay_back(edit records, "R-1", "2025-04-01", 1000)
  expect refusal(records, after_all) == too_large("R-1", "2025-04-01")
  pay(edit records, "R-2", "2025-03-10", 1)
  bounce(edit records, "R-2", "2025-03-20")
  expect who_paid(records, "2025-04-01") == ["R-1 lot 1 3600.00", "R-1 lot 2 400.00"]
}

test "paying a late overpaid refund in two parts can change whose home is paid for" {
  var records = district()
  pay(edit records, "R-1", "2020-01-10", 8000)
  pay(edit records, "R-2", "2020-01-20", 4000)
  plan(edit records, "2020-02-01", ["house", "house"])
  (parts, home) = each<(List<Money>, Str)>(([8000], "lot 1"), ([4000, 4000], "lot 2"))
  for part in parts { pay_back(edit records, "R-1", "2020-03-01", part) }
  expect who_paid(records, "2020-03-01") == ["R-2 {home} 4000.00"]
}
