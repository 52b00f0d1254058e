import json
import ./helpers { day, example, example_text, example_with, record, refusal }
import ./impact_fees { reconcile }
import ./problems { Problem }
import ./records { PaidRefund, Records }
import ./tiny { return_unspent }

fn listed(records: Records, as_of: Str) -> List<Text> {
  reconcile(records, day(as_of)).refunds.map(refund => {
    "{refund.payment} {refund.reason.name}: {refund.recipient} {refund.principal} + {refund.interest}"
  })
}

test "interest is simple, counts each day and rounds half a cent up" {
  expect interest_on(1000, 3, 0) == 0
  expect interest_on(1000, 3, 730) == 60
  expect interest_on(1000, 3, 366) == 30.08
  expect interest_on(0.50, 1, 365) == 0.01
  expect interest_on(0.49, 1, 365) == 0
}

test "an unspent fee is divided among the homes' owners, and an overpayment goes to its payer" {
  expect listed(example(), "2027-01-08") == [
    "R-101 unspent: Ben Ruiz 1600.00 + 329.29",
    "R-101 unspent: Alder Homes 1000.00 + 205.81",
    "R-203 overpaid: First Bank 800.00 + 104.55",
  ]
  expect reconcile(example(), day("2027-01-08")).refunds_total == 4039.65
}

test "the local rules can send an unspent fee to whoever paid it" {
  expect listed(example_with(`"owner"`, `"payer"`), "2027-01-08")
    == ["R-101 unspent: Alder Homes 2600.00 + 535.10", "R-203 overpaid: First Bank 800.00 + 104.55"]
}

test "an unspent fee goes back to a payer who isn't the developer" {
  var records = example_with(`"amount": 6500`, `"amount": 6500, "payer": "Credit Union"`)
  records.rules.unspent_goes_to = :payer
  expect listed(records, "2027-01-08")[0] == "R-101 unspent: Credit Union 2600.00 + 535.10"
}

test "a home that's sold after the deadline takes its refund to the buyer" {
  records = example_with("2024-07-01", "2026-07-01")
  expect listed(records, "2026-06-30")[0] == "R-101 unspent: Ann Ito 1600.00 + 304.04"
  expect listed(records, "2026-07-01")[0] == "R-101 unspent: Ben Ruiz 1600.00 + 304.18"
}

test "a home belongs to its buyer from the day of the sale" {
  permit = example().permits.get("alder") else panic("it's in the example")
  owners = ["2021-01-31", "2021-02-01", "2024-06-30", "2024-07-01"].map(
    date => owner(permit, Numbering.of(permit.plans), "lot 1", day(date))
  )
  expect owners == ["Alder Homes", "Ann Ito", "Ann Ito", "Ben Ruiz"]
}

test "interest that's too large is refused" {
  records = example_with(`"interest_percent": 3`, `"interest_percent": 900000000000000`)
  expect reconcile(records, day("2027-01-08")) fails Problem {
    place: "permit alder, payment R-101",
    reason: :too_large,
  }
}

// The example, in which the district has paid these parts of R-101's unspent money.
fn with_owners_paid(parts: [(Text?, Money)]) -> Records {
  var records = example()
  for (home, principal) in parts {
    return_unspent(edit records, "R-101", "2026-02-01", principal, home)
  }

  records
}

test "a refund that has been paid is no longer owed, and changes no balance" {
  records = with_owners_paid([(none, 2600)])
  expect listed(records, "2026-01-31") == listed(example(), "2026-01-31")
  expect listed(records, "2027-01-08") == ["R-203 overpaid: First Bank 800.00 + 104.55"]
  today = day("2027-01-08")
  expect reconcile(records, today).payments == reconcile(example(), today).payments
}

test "what's left of a refund that was paid in part still earns interest" {
  var records = example()
  paid = PaidRefund { date: day("2024-02-01"), reason: :overpaid, principal: 400 }
  record(edit records, "birch", "R-203", paid)
  expect listed(records, "2027-01-08")[2] == "R-203 overpaid: First Bank 400.00 + 52.27"
}

test "an owner who has been paid isn't listed again, and the other is still owed in full" {
  expect listed(with_owners_paid([("lot 1", 1600)]), "2027-01-08")
    == ["R-101 unspent: Alder Homes 1000.00 + 205.81", "R-203 overpaid: First Bank 800.00 + 104.55"]
}

test "a paid refund has to say whose it was, if the homes' owners are owed more" {
  expect reconcile(with_owners_paid([(none, 1600)]), day("2027-01-08")) fails Problem {
    place: "permit alder, payment R-101, refund of 2026-02-01",
    reason: :needs_home,
  }
}

test "a refund that names no home may pay off the owners who are left" {
  records = with_owners_paid([("lot 1", 1600), (none, 1000)])
  expect listed(records, "2027-01-08") == ["R-203 overpaid: First Bank 800.00 + 104.55"]
}

test "a refund for a home that the payment didn't pay for is refused" {
  expect reconcile(
    with_owners_paid([(each("lot 3", "lot 9"), 1)]),
    day("2027-01-08"),
  ) fails Problem {
    place: "permit alder, payment R-101, refund of 2026-02-01",
    reason: :refund_too_large,
  }
}

test "an unspent refund is refused if that money was spent" {
  // Of R-101's 6,500, 3,900 was spent, and the rest is 1,600 for lot 1 and 1,000 for lot 2.
  parts = each<List<(Text?, Money)>>(
    [(none, 2600), (none, 2600)],
    [(none, 2600.01)],
    [("lot 1", 1600), ("lot 1", 1600)],
    [("lot 2", 1000), ("lot 2", 1000)],
    [("lot 1", 1600.01)],
  )
  expect reconcile(with_owners_paid(parts), day("2027-01-08")) fails Problem {
    place: "permit alder, payment R-101, refund of 2026-02-01",
    reason: :refund_was_spent,
  }
}

test "of two paid refunds that come to too much, the later one is refused" {
  records = example_with(
    `"amount": 6500`,
    `"amount": 6500, "refunded": [`
      + `{"date": "2026-03-01", "reason": "unspent", "principal": 1},`
      + `{"date": "2026-02-01", "reason": "unspent", "principal": 2600}]`,
  )
  expect reconcile(records, day("2027-01-08")) fails Problem {
    place: "permit alder, payment R-101, refund of 2026-03-01",
    reason: :refund_was_spent,
  }
}

test "spent money that really was paid back is a fact, and the spending moves to newer money" {
  paid = `{"date": "2026-02-01", "reason": "unspent", "principal": 3000, "despite_spending": true}`
  records = example_with(`"amount": 6500`, `"amount": 6500, "refunded": [` + paid + "]")
  spent = reconcile(records, day("2027-01-08")).payments.map(line => line.balance.spent)
  expect spent[..2] == [3500, 2400]
}

test "a refund that was listed may still be paid after a plan has made it needless" {
  // Removing lot 2 takes 2,500 out of R-101, which leaves only 100 of it unspent.
  var records = with_owners_paid([("lot 1", 1600)])
  edit alder = records.permits.get("alder") else panic("it's in the example")
  var plan = copy alder.plans.get(day("2022-06-01")) else panic("it's in the example")
  _ = plan.swap_remove("lot 2")
  alder.plans[day("2026-01-20")] = plan
  expect reconcile(records, day("2027-01-08")).payments[0].balance.refunded == 2500 + 1600
}

test "a home that's removed after its unspent fee went back isn't refunded twice" {
  var records = with_owners_paid([(none, 2600)])
  edit alder = records.permits.get("alder") else panic("it's in the example")
  var plan = copy alder.plans.get(day("2022-06-01")) else panic("it's in the example")
  _ = plan.swap_remove("lot 1")
  alder.plans[day("2026-03-01")] = plan

  // Lot 1 paid 4,000, of which 1,600 has gone back.
  refunds = reconcile(records, day("2027-01-08")).refunds.filter(refund => refund.permit == "alder")
  expect refunds.map(refund => (refund.reason, refund.principal)) == [(:overpaid, 2400)]
}

test "a refund that couldn't have been due is refused" {
  (date, ground, principal, reason) = each(
    ("2022-08-31", Ground.overpaid, 1, Reason.refund_too_early),
    ("2024-01-31", Ground.overpaid, 1, Reason.refund_too_large),
    ("2024-02-01", Ground.overpaid, 801, Reason.refund_too_large),
    ("2027-09-01", Ground.unspent, 1, Reason.refund_too_early),
    ("2027-09-02", Ground.unspent, 4001, Reason.refund_too_large),
  )
  var records = example()
  paid = PaidRefund { date: day(date), reason: ground, principal: Dollars(principal) }
  record(edit records, "birch", "R-203", paid)
  expect refusal(records, day("2030-01-01"))
    == Problem { place: "permit birch, payment R-203, refund of {date}", reason }
}

test "refunds whose totals are too large are refused" {
  today = day("2027-01-08")
  expect reconcile(example_with("4800", "90000000000000000"), today) fails Problem {
    place: "permit birch, payment R-203",
    reason: :too_large,
  }

  half = "50000000000000000"
  records = json.decode_strict<Records>(example_text().replace("4800", half).replace("6500", half))
  expect reconcile(records, today) fails Problem {
    place: "the total of the refunds",
    reason: :too_large,
  }
}
