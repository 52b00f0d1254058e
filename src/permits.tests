import ./helpers { day, example }

fn history_of(id: Str, as_of: Str) -> History {
  records = example()
  replay(id, records.permits.get(id) else panic("it's in the example"), records.rules, day(as_of))
}

test "an amendment lists what it adds, and the first plan isn't an extra charge" {
  expect history_of("alder", "2022-05-31").extra_charges.is_empty()
  date = day("2022-06-01")
  expect history_of("alder", "2022-06-01").extra_charges == [
    Adjustment { permit: "alder", date, home: "lot 2", amount: 2500 },
    Adjustment { permit: "alder", date, home: "lot 3", amount: 6000 },
  ]
}

test "a payment counts from its own day" {
  expect history_of("alder", "2022-06-14").account.receipts.keys() == ["R-101"]
  account = history_of("alder", "2022-06-15").account
  expect account.homes.map((_, home) => home.unpaid) == [0, 0, 1500]
  expect account.receipts.all((_, receipt) => receipt.payer == "Alder Homes")
}

test "a smaller home frees money in the payment that was made for it" {
  history = history_of("birch", "2024-02-01")
  expect history.reductions
    == [Adjustment { permit: "birch", date: day("2024-02-01"), home: "lot 1", amount: 800 }]
  expect history.account.receipts.map((_, receipt) => (receipt.payer, receipt.credit))
    == [("First Bank", 800)]
}
