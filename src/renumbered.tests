// Lots that a plan renumbers.
import ./helpers { day, refusal }
import ./impact_fees { reconcile }
import ./problems { Problem }
import ./records { Records }
import ./tiny { before_all, district, outline, pay, pay_for, plan, renumber, return_unspent, spend }
import ./tiny { who_paid }

// Lot 1 becomes lot 9 on 2022-02-01, when houses have gone up to 6,000.
fn replatted(kind: Str = "house") -> Records {
  var records = district([("house", 2022, 6000), ("villa", 2020, 7000)])
  plan(edit records, "2020-02-01", ["house", "house"])
  renumber(edit records, "2022-02-01", "lot 1", "lot 9", kind)
  records
}

fn sell(edit records: Records, home: Str, date: Str, buyer: Str) {
  edit permit = records.permits.get("alder") else panic("it's the district's permit")
  permit.sales.get_or_insert(home, Map())[day(date)] = Text(buyer)
}

fn owed(records: Records, as_of: Str) -> List<Text> {
  reconcile(records, day(as_of)).refunds
    .map(each => "{each.recipient} {each.home else ""} {each.principal}")
}

test "a renumbered lot keeps its fee and its place in line" {
  var records = replatted()
  pay(edit records, "R-1", "2022-03-01", 3000)
  expect outline(records, "2022-03-01")[..2]
    == ["lot 9 owes 1000.00 of 4000.00", "lot 2 owes 4000.00 of 4000.00"]
}

test "a renumbered lot's new design is priced as usual, and listed under its current id" {
  var records = replatted("villa")
  renumber(edit records, "2023-02-01", "lot 9", "lot 0", "villa")
  expect outline(records, "2023-01-31")[0] == "lot 9 raised on 2022-02-01 by 1000.00"
  expect outline(records, "2023-02-01")[0] == "lot 0 raised on 2022-02-01 by 1000.00"
}

test "a renumbered lot remembers the design that it gave up" {
  var records = replatted("flat")
  renumber(edit records, "2023-02-01", "lot 9", "lot 0", "house")
  expect outline(records, "2023-02-01")[2] == "lot 0 owes 4000.00 of 4000.00"
}

test "a payment may name a renumbered lot by any id, whatever the dates" {
  var records = replatted()
  pay_for(edit records, "R-1", "2020-03-01", 1000, [each("lot 1", "lot 9")])
  pay_for(edit records, "R-2", "2022-03-01", 2000, [each("lot 1", "lot 9")])
  expect who_paid(records, "2022-01-31") == ["R-1 lot 1 1000.00"]
  expect who_paid(records, "2022-03-01") == ["R-1 lot 9 1000.00", "R-2 lot 9 2000.00"]
}

test "a renumbered lot's owner is the latest buyer under any id" {
  var records = replatted()
  pay(edit records, "R-1", "2020-02-01", 4000)
  sell(edit records, each("lot 1", "lot 9"), "2021-01-01", "Ann")
  sell(edit records, each("lot 1", "lot 9"), "2025-06-01", "Ben")
  expect owed(records, "2025-05-31") == ["Ann lot 9 4000.00"]
  expect owed(records, "2025-06-01") == ["Ben lot 9 4000.00"]
}

test "what was paid back under each id counts against the one home" {
  var records = replatted()
  pay(edit records, "R-1", "2020-02-01", 8000)
  spend(edit records, "2021-01-01", 2000)
  return_unspent(edit records, "R-1", "2025-03-01", 1000, "lot 1")
  return_unspent(edit records, "R-1", "2025-03-01", 2000, "lot 9")
  expect owed(records, "2025-03-01") == ["Alder Homes lot 2 3000.00"]
  return_unspent(edit records, "R-1", "2025-03-01", 0.01, Text(each("lot 1", "lot 9")))
  expect owed(records, "2025-03-01") fails Problem { reason: :refund_was_spent, .. }
}

test "a renumbered lot that's put back goes by its first id among the homes that join with it" {
  var records = replatted()
  plan(edit records, "2023-02-01", [])
  plan(edit records, "2024-02-01", ["", "", "", "", "flat", "", "", "", "flat"])
  pay(edit records, "R-1", "2024-02-01", 1000)
  expect who_paid(records, "2024-02-01") == ["R-1 lot 9 1000.00"]
}

test "a plan that can't be priced is refused under its own id for the home" {
  var records = replatted("barn")
  renumber(edit records, "2023-02-01", "lot 9", "lot 0", "barn")
  expect outline(records, "2024-01-01") fails Problem {
    place: "permit alder, plan of 2022-02-01, home lot 9",
    reason: :no_rate,
  }
}

test "an old id can't come back" {
  var records = replatted()
  plan(edit records, "2023-02-01", ["flat"])
  expect refusal(records, before_all)?.text()
    == "permit alder, plan of 2023-02-01, home lot 1: that's the old id of a home that was renumbered"
}

test "a payment can't name a renumbered lot by two ids" {
  var records = replatted()
  pay_for(edit records, "R-1", "2020-03-01", 1000, ["lot 1", "lot 9"])
  expect refusal(records, before_all)?.text()
    == "permit alder, payment R-1, home lot 9: the home is named twice"
}

test "a lot can't be sold under two ids on one day, though two renumbered lots can be sold" {
  var records = replatted()
  renumber(edit records, "2023-02-01", "lot 2", "lot 8", "house")
  sell(edit records, "lot 1", "2024-01-01", "Ann")
  sell(edit records, "lot 8", "2024-01-01", "Ann")
  expect refusal(records, before_all) is none
  sell(edit records, "lot 9", "2024-01-01", each("Ann", "Ben"))
  expect refusal(records, before_all)?.text()
    == "permit alder, sale of lot 1 and sale of lot 9 on 2024-01-01: one home can't be sold twice on one day"
}
