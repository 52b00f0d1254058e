import ./helpers { day }

fn fund(number: Size, zone: Str, year: Int, left: Money) -> Fund {
  Fund { number, zone, collected: day("{year}-03-01"), deadline: day("{year + 5}-03-01"), left }
}

fn north() -> Pool {
  Pool.new("north", [
    fund(0, "north", 2021, 50),
    fund(1, "south", 2019, 900),
    fund(2, "north", 2020, 100),
  ])
}

test "the oldest money goes first, and another zone's is never used" {
  var pool = north()
  expect pool.funds.map(fund => fund.number) == [2, 0]
  expect pool.spend(day("2022-01-01"), 120).draws
    == [Draw { position: 0, amount: 100 }, Draw { position: 1, amount: 20 }]
  expect pool.spend(day("2022-01-01"), 45)
    == Funding { draws: [Draw { position: 1, amount: 30 }], uncovered: 15 }
}

test "money can be spent from the day that it's collected" {
  var pool = north()
  expect pool.spend(day("2020-02-29"), 10).uncovered == 10
  expect pool.spend(day("2020-03-01"), 110).uncovered == 10
  expect pool.funds.map(fund => fund.left) == [0, 50]
}

test "money can be spent on its deadline, but not the day after" {
  var pool = north()
  expect pool.spend(day("2025-03-01"), 10).draws == [Draw { position: 0, amount: 10 }]
  expect pool.spend(day("2025-03-02"), 10).draws == [Draw { position: 1, amount: 10 }]
  expect pool.funds.map(fund => fund.left) == [90, 40]
}

test "a zone with no money covers nothing" {
  var pool = Pool.new("east", [])
  expect pool.spend(day("2025-03-01"), 10) == Funding { draws: [], uncovered: 10 }
}
