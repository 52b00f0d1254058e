// Overpayments that are paid back after a plan has used them.
import ./records { Records }
import ./tiny { district, outline, pay, pay_back, plan }

// R-1 is 1,000 more than lot 1's fee, until a plan adds lot 2.
fn with_second_house() -> Records {
  var records = district()
  plan(edit records, "2020-02-01", ["house"])
  pay(edit records, "R-1", "2020-02-01", 5000)
  plan(edit records, "2020-06-01", ["house", "house"])
  records
}

test "an overpayment may be paid back after a plan has used it, and leaves that charge unpaid" {
  var records = with_second_house()
  pay_back(edit records, "R-1", "2020-06-05", 1000)
  expect outline(records, "2020-06-04")[1] == "lot 2 owes 3000.00 of 4000.00"
  expect outline(records, "2020-07-01") == [
    "lot 2 raised on 2020-06-01 by 4000.00",
    "lot 2 owes 4000.00 of 4000.00",
    "R-1 spent 0.00, held 4000.00, refunded 1000.00",
  ]
}
