// Homes that are made cheaper, and then get back some or all of what they gave up.
import ./money { Money }
import ./records { Records }
import ./tiny { district, outline, pay, pay_back, plan }

// A house is paid for in 2020, and is made each of these kinds in turn from 2022-02-01.
fn house_made(kinds: [Str], rates: [(Str, Int, Money)]) -> Records {
  var records = district(rates)
  plan(edit records, "2020-02-01", ["house"])
  pay(edit records, "R-1", "2020-02-01", 4000)
  for at, kind in kinds { plan(edit records, "2022-02-0{at + 1}", [kind]) }
  records
}

test "a house that's a flat for a day gets no refund, though the gap between them has narrowed" {
  expect outline(house_made(["flat", "house"], [("flat", 2022, 3000)]), "2022-03-01") == [
    "lot 1 raised on 2022-02-02 by 3000.00",
    "lot 1 lowered on 2022-02-01 by 3000.00",
    "R-1 spent 0.00, held 4000.00, refunded 0.00",
  ]
}

test "a house that's a flat for a day pays no more, though the gap between them has widened" {
  expect outline(house_made(["flat", "house"], [("house", 2022, 6000)]), "2022-03-01") == [
    "lot 1 raised on 2022-02-02 by 3000.00",
    "lot 1 lowered on 2022-02-01 by 3000.00",
    "R-1 spent 0.00, held 4000.00, refunded 0.00",
  ]
}

test "a house owes its earlier fee again, though a flat has come to cost more" {
  var records = house_made(["house"], [("flat", 2022, 5000)])
  plan(edit records, "2021-06-01", ["flat"])
  pay_back(edit records, "R-1", "2021-07-01", 3000)
  expect outline(records, "2022-03-01") == [
    "lot 1 raised on 2022-02-01 by 3000.00",
    "lot 1 lowered on 2021-06-01 by 3000.00",
    "lot 1 owes 3000.00 of 4000.00",
    "R-1 spent 0.00, held 1000.00, refunded 3000.00",
  ]
}

const four_kinds: [(Str, Int, Money)] = [
  ("flat", 2022, 3000),
  ("townhouse", 2020, 2500),
  ("townhouse", 2022, 3500),
  ("villa", 2020, 5000),
  ("villa", 2022, 7000),
]

test "a design that's still cheaper than the remembered house is priced at the old rates" {
  expect outline(house_made(["flat", "townhouse"], four_kinds), "2022-03-01") == [
    "lot 1 raised on 2022-02-02 by 1500.00",
    "lot 1 lowered on 2022-02-01 by 3000.00",
    "R-1 overpaid 1500.00 + 93.58",
    "R-1 spent 0.00, held 2500.00, refunded 1500.00",
  ]
}

test "a design dearer than the remembered house owes its fee, and the rest at current rates" {
  expect outline(house_made(["flat", "townhouse", "villa"], four_kinds), "2022-03-01") == [
    "lot 1 raised on 2022-02-02 by 1500.00",
    "lot 1 raised on 2022-02-03 by 4500.00",
    "lot 1 lowered on 2022-02-01 by 3000.00",
    "lot 1 owes 3000.00 of 7000.00",
    "R-1 spent 0.00, held 4000.00, refunded 0.00",
  ]
}
