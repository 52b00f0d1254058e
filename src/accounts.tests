import ./helpers { day }

fn amend(edit account: Account, year: Int, homes: [(Str, Str)]) -> List<FeeChange> {
  rates = [
    Rate { kind: "flat", from: day("2020-01-01"), per_home: 100 },
    Rate { kind: "house", from: day("2020-01-01"), per_home: 400 },
    Rate { kind: "flat", from: day("2022-01-01"), per_home: 150 },
    Rate { kind: "house", from: day("2022-01-01"), per_home: 600 },
  ]
  plan = Map.of(homes, ((id, kind)) => (Text(id), Design { kind }))
  account.amend(plan, rates, day("{year}-06-01"))
}

fn pay(edit account: Account, year: Int, amount: Money) {
  account.collect(
    Receipt.new("{year}", "Ann", day("{year}-06-01"), day("{year + 5}-06-01"), amount)
  )
}

fn unpaid(account: Account) -> List<Money> { account.homes.map((_, home) => home.unpaid()) }
fn credits(account: Account) -> List<Money> { account.receipts.map((_, receipt) => receipt.credit) }

test "an added home is charged current rates, and the others are left alone" {
  var account = Account.new()
  _ = amend(edit account, 2020, [("a", "house")])
  pay(edit account, 2020, 400)
  expect amend(edit account, 2022, [("a", "house"), ("b", "house")])
    == [FeeChange { home: "b", before: 0, after: 600 }]
  expect unpaid(account) == [0, 600]
}

test "a payment covers one home at a time, and what's over is credit" {
  var account = Account.new()
  _ = amend(edit account, 2020, [("b", "house"), ("a", "flat")])
  pay(edit account, 2020, 450)
  expect unpaid(account) == [0, 50]
  pay(edit account, 2021, 80)
  expect unpaid(account) == [0, 0] and credits(account) == [0, 30]
}

test "a payment made before the permit is issued pays for it" {
  var account = Account.new()
  pay(edit account, 2019, 400)
  _ = amend(edit account, 2020, [("a", "house")])
  expect unpaid(account) == [0] and credits(account) == [0]
}

test "a reduction cancels what's unpaid, and then frees the home's newest money" {
  var account = Account.new()
  _ = amend(edit account, 2020, [("a", "house")])
  pay(edit account, 2020, 200)
  pay(edit account, 2021, 150)
  _ = amend(edit account, 2022, [("a", "flat")])
  expect unpaid(account) == [0] and credits(account) == [100, 150]
}

test "freed money pays for what's added, but not after its deadline" {
  var account = Account.new()
  _ = amend(edit account, 2020, [("a", "house")])
  pay(edit account, 2020, 400)
  _ = amend(edit account, 2025, [("b", "flat")])
  expect unpaid(account) == [0, 0] and credits(account) == [250]
  _ = amend(edit account, 2026, [("b", "flat"), ("c", "flat")])
  expect unpaid(account) == [0, 0, 150] and credits(account) == [250]
}

test "a home that's put back is paid for after those that joined while it was gone" {
  var account = Account.new()
  _ = amend(edit account, 2020, [("a", "flat")])
  _ = amend(edit account, 2021, [("b", "flat")])
  _ = amend(edit account, 2022, [("a", "flat"), ("b", "flat")])
  pay(edit account, 2022, 100)
  expect account.homes.map((id, home) => "{id} {home.unpaid()}") == ["b 0.00", "a 150.00"]
}

test "a home that has no rate is named" {
  var account = Account.new()
  expect amend(edit account, 2020, [("a", "house"), ("b", "barn")]) fails Unpriced {
    home: "b",
    reason: :no_rate,
  }
}

test "undoing an addition leaves the district the first fee, though that has gone back unspent" {
  var account = Account.new()
  _ = amend(edit account, 2020, [("a", "flat")])
  pay(edit account, 2020, 100)
  _ = amend(edit account, 2022, [("a", "house")])
  pay(edit account, 2022, 450)
  account.pay_back("2020", :unspent, 100, day("2025-07-01"))
  _ = amend(edit account, 2026, [("a", "flat")])
  expect unpaid(account) == [0] and credits(account) == [0, 350]
}

test "a plan that gives a home's area isn't told that it has none" {
  // The home was permitted before fees went by area, so its first plan didn't give one.
  rates = [
    Rate { kind: "house", from: day("2020-01-01"), per_home: 400 },
    Rate { kind: "house", from: day("2022-01-01"), per_square_foot: 3 },
  ]
  var account = Account.new()
  _ = account.amend(Map.of_pairs([("a", Design { kind: "house" })]), rates, day("2020-06-01"))
  plan: Plan = Map.of_pairs([("a", Design { kind: "house", square_feet: 200 })])
  _ = account.amend(plan, rates, day("2022-06-01")) catch unpriced {
    expect "{unpriced.home}: {unpriced.reason.message}"
      == "a: its rate is by the square foot, so its earlier design needs square_feet"
    return
  }

  panic("the plan was accepted")
}
