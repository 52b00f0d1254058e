import ./helpers { day, example, example_with }
import ./impact_fees { reconcile }
import ./problems { Problem }
import ./records { Records }

fn listed(records: Records, as_of: Str) -> List<Text> {
  reconcile(records, day(as_of)).refunds.map(refund => {
    "{refund.payment} {refund.reason.name}: {refund.recipient} {refund.principal} + {refund.interest}"
  })
}

test "interest is simple, counts each day and rounds half a cent up" {
  expect interest_on(1000, 3, 0) == 0
  expect interest_on(1000, 3, 730) == 60
  expect interest_on(1000, 3, 366) == 30.08
  expect interest_on(0.50, 1, 365) == 0.01
  expect interest_on(0.49, 1, 365) == 0
}

test "an unspent fee is divided among the homes' owners, and an overpayment goes to its payer" {
  expect listed(example(), "2027-01-08") == [
    "R-101 unspent: Ben Ruiz 1600.00 + 329.29",
    "R-101 unspent: Alder Homes 1000.00 + 205.81",
    "R-203 overpaid: First Bank 800.00 + 104.55",
  ]
  expect reconcile(example(), day("2027-01-08")).refunds_total == 4039.65
}

test "the local rules can send an unspent fee to whoever paid it" {
  expect listed(example_with(`"owner"`, `"payer"`), "2027-01-08")
    == ["R-101 unspent: Alder Homes 2600.00 + 535.10", "R-203 overpaid: First Bank 800.00 + 104.55"]
}

test "a home belongs to its buyer from the day of the sale" {
  permit = example().permits.get("alder") else panic("it's in the example")
  owners = ["2021-01-31", "2021-02-01", "2024-06-30", "2024-07-01"].map(
    date => owner(permit, "lot 1", day(date))
  )
  expect owners == ["Alder Homes", "Ann Ito", "Ann Ito", "Ben Ruiz"]
}

test "interest that's too large is refused" {
  records = example_with(`"interest_percent": 3`, `"interest_percent": 900000000000000`)
  expect reconcile(records, day("2027-01-08")) fails Problem {
    place: "permit alder, payment R-101",
    reason: :too_large,
  }
}
