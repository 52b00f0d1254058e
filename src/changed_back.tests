// Homes that are made cheaper, and then get back some or all of what they gave up.
import ./money { Money }
import ./records { Records }
import ./tiny { district, outline, pay, plan }

// A house is paid for in 2020, and is made each of these kinds in turn from 2022-02-01.
fn house_made(kinds: [Str], rates: [(Str, Int, Money)]) -> Records {
  var records = district(rates)
  plan(edit records, "2020-02-01", ["house"])
  pay(edit records, "R-1", "2020-02-01", 4000)
  for at, kind in kinds { plan(edit records, "2022-02-0{at + 1}", [kind]) }
  records
}

test "a house that's a flat for a day gets no refund, though the gap between them has narrowed" {
  expect outline(house_made(["flat", "house"], [("flat", 2022, 3000)]), "2022-03-01") == [
    "lot 1 raised on 2022-02-02 by 3000.00",
    "lot 1 lowered on 2022-02-01 by 3000.00",
    "R-1 spent 0.00, held 4000.00, refunded 0.00",
  ]
}
