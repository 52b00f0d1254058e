import ./helpers { day }

// These are out of order on purpose.
fn sample() -> List<Rate> {
  [
    Rate { kind: "house", from: day("2022-01-01"), per_home: 6000 },
    Rate { kind: "house", from: day("2020-01-01"), per_home: 4000 },
    Rate { kind: "loft", from: day("2021-01-01"), per_home: 100, per_square_foot: 2.05 },
  ]
}

test "a rate is in force from its first day until the next one's" {
  house = Design { kind: "house" }
  expect price(sample(), house, day("2019-12-31")) fails :no_rate
  expect price(sample(), house, day("2020-01-01")) == 4000
  expect price(sample(), house, day("2021-12-31")) == 4000
  expect price(sample(), house, day("2022-01-01")) == 6000
  expect price(sample(), Design { kind: "barn" }, day("2022-01-01")) fails :no_rate
}

test "a rate by the square foot needs an area whose price fits" {
  today = day("2022-01-01")
  expect price(sample(), Design { kind: "loft", square_feet: 1001 }, today) == 2152.05
  expect price(sample(), Design { kind: "loft" }, today) fails :no_area
  huge = Design { kind: "loft", square_feet: Int.max_value() }
  expect price(sample(), huge, today) fails :too_large
}

test "a kind's first rate stands in for the days before it had one" {
  house = Design { kind: "house" }
  expect past_price(sample(), house, day("2010-01-01")) == 4000
  expect past_price(sample(), house, day("2023-01-01")) == 6000
}
