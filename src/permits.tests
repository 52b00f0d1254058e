import ./helpers { day, example }

fn history_of(id: Str, as_of: Str) -> History {
  records = example()
  replay(id, records.permits.get(id) else panic("it's in the example"), records.rules, day(as_of))
}

test "an amendment lists what it adds, and the first plan isn't an extra charge" {
  expect history_of("alder", "2022-05-31").extra_charges.is_empty()
  date = day("2022-06-01")
  expect history_of("alder", "2022-06-01").extra_charges == [
    Adjustment { permit: "alder", date, home: "lot 2", amount: 2500 },
    Adjustment { permit: "alder", date, home: "lot 3", amount: 6000 },
  ]
}

test "every amendment lists its changes, and not only the first" {
  records = example()
  var permit = copy records.permits.get("birch") else panic("it's in the example")
  for (date, square_feet) in [("2024-03-01", 2100), ("2024-04-01", 2300)] {
    permit.plans[day(date)] = Map.of_pairs([("lot 1", PlannedHome { kind: "house", square_feet })])
  }

  permit.plans[day("2024-05-01")] = Map()
  history = replay("birch", permit, records.rules, day("2027-01-08"))
  expect history.extra_charges.map(each => "{each.date} {each.amount}")
    == ["2024-03-01 200.00", "2024-04-01 400.00"]
  expect history.reductions.map(each => "{each.date} {each.amount}")
    == ["2024-02-01 800.00", "2024-05-01 4600.00"]
}

test "a payment counts from its own day" {
  expect history_of("alder", "2022-06-14").account.receipts.keys() == ["R-101"]
  account = history_of("alder", "2022-06-15").account
  expect account.homes.map((_, home) => home.unpaid()) == [0, 0, 1500]
  expect account.receipts.all((_, receipt) => receipt.payer == "Alder Homes")
}

test "a smaller home frees money in the payment that was made for it" {
  history = history_of("birch", "2024-02-01")
  expect history.reductions
    == [Adjustment { permit: "birch", date: day("2024-02-01"), home: "lot 1", amount: 800 }]
  expect history.account.receipts.map((_, receipt) => (receipt.payer, receipt.credit))
    == [("First Bank", 800)]
}
