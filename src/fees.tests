import ./helpers { day }

fn rate(kind: Str, year: Int, per_home: Money, per_square_foot: Money = 0) -> Rate {
  Rate { kind, from: day("{year}-01-01"), per_home, per_square_foot }
}

fn sample() -> List<Rate> {
  [
    rate("flat", 2020, 1000),
    rate("flat", 2022, 1500),
    rate("row", 2020, 2000),
    rate("row", 2022, 3000),
    rate("house", 2020, 4000),
    rate("house", 2022, 6000),
    rate("senior", 2023, 300),
    rate("loft", 2020, 0, 2),
    rate("loft", 2022, 0, 5),
    rate("loft", 2024, 0, 1),
  ]
}

// The fee for a home that's given each of these designs in turn, in these years.
fn fee_after(history: [(Int, Design?)]) -> Money {
  var fee = HomeFee.new()
  for (year, design) in history { fee.amend(design, sample(), day("{year}-06-01")) }
  fee.total
}

fn of_kind(kind: Str) -> Design? { Design { kind } }
fn loft(square_feet: Int) -> Design? { Design { kind: "loft", square_feet } }

test "an unchanged home keeps its rate, whether rates rise or fall" {
  expect fee_after([(2020, loft(1000)), (each(2022, 2024), loft(1000))]) == 2000
}

test "only the addition pays current rates" {
  expect fee_after([(2020, loft(1000)), (2022, loft(1100))]) == 2000 + 500
  expect fee_after([(2020, of_kind("flat")), (2022, of_kind("house"))]) == 1000 + 4500
}

test "a cheaper design is charged at the home's original rates" {
  expect fee_after([(2020, loft(1000)), (2022, loft(900))]) == 1800
  expect fee_after([(2020, of_kind("house")), (2022, of_kind("row"))]) == 2000
  expect fee_after([(2020, of_kind("house")), (2023, of_kind("senior"))]) == 300
}

test "growing and then shrinking doesn't win the old rate for an addition" {
  direct = fee_after([(2020, of_kind("flat")), (2022, of_kind("row"))])
  expect direct == 2500
  expect fee_after([(2020, of_kind("flat")), (2022, of_kind("house")), (2023, of_kind("row"))])
    == direct
}

test "a cheaper design leaves the first fee alone while it only undoes an addition" {
  // A loft of 400 square feet cost less than a flat in 2020, and costs more in 2022.
  history: List<(Int, Design?)> = [(2020, of_kind("flat")), (2022, loft(400))]
  expect fee_after(history) == 1000 + 500
  expect fee_after(history + [(2022, loft(500)), (2023, loft(400))]) == 1000 + 500
  expect fee_after(history + [(2023, loft(350))]) == 1000 + 250
  expect fee_after(history + [(2023, loft(300))]) == 1000
  expect fee_after(history + [(2023, loft(250))]) == 500
}

test "a redesign that added nothing doesn't stand in the way of a later reduction" {
  // A flat and a loft of 300 square feet cost the same in 2022.
  flat = of_kind("flat")
  expect fee_after([(2020, flat), (2022, loft(300)), (2022, flat), (2024, loft(400))]) == 800
}

test "a home that's made cheaper and then changed back owes its earlier fee" {
  history: List<(Int, Design?)> = [(2020, of_kind("house")), (2021, of_kind("flat"))]
  expect fee_after(history + [(2022, of_kind("house"))]) == 4000
  expect fee_after([(2020, loft(1000)), (2021, loft(100)), (2024, loft(1000))]) == 2000
}

test "each part of a fee is restored at the rate at which it was taken off" {
  history: List<(Int, Design?)> = [(2020, loft(100)), (2022, loft(200)), (2023, loft(50))]
  expect fee_after(history + [(2024, loft(150))]) == 200 + 250
  expect fee_after(history + [(2024, loft(150)), (2024, loft(10)), (2025, loft(200))]) == 200 + 500
  expect fee_after(history + [(2024, loft(230))]) == 200 + 500 + 30
}

test "a design that current rates price as high as the remembered one takes its place" {
  // A flat and a loft of 300 square feet cost the same in 2022, and in 2024 the loft is cheaper.
  history: List<(Int, Design?)> = [(2020, of_kind("flat")), (2021, loft(100)), (2022, loft(300))]
  expect fee_after(history) == 1000
  expect fee_after(history + [(2024, loft(400))]) == 1000 + 100
}

test "a design that came by a tie is priced at the old rates once it's the cheaper one" {
  flat = of_kind("flat")
  history: List<(Int, Design?)> = [(2020, flat), (2022, loft(300))]
  expect fee_after(history) == 1000
  expect fee_after(history + [(2022, each(flat, loft(100))), (2022, flat), (2024, loft(300))])
    == 600
}

test "a cheaper home that's left unchanged keeps its fee, and its memory, when rates overtake it" {
  // A loft of 400 square feet is cheaper than a flat in 2021, and dearer in 2022.
  history: List<(Int, Design?)> = [(2020, of_kind("flat")), (2021, loft(400)), (2022, loft(400))]
  expect fee_after(history) == 800
  expect fee_after(history + [(2023, of_kind("flat"))]) == 1000
}

test "a home is restored without its area, though its rate has come to need one" {
  rates = [rate("house", 2020, 4000), rate("flat", 2020, 1000), rate("house", 2022, 0, 3)]
  var fee = HomeFee.new()
  fee.amend(of_kind("house"), rates, day("2020-06-01"))
  fee.amend(of_kind("flat"), rates, day("2021-06-01"))
  fee.amend(of_kind("house"), rates, day("2022-06-01"))
  expect fee.total == 4000
}

test "a home that's removed and put back pays current rates" {
  expect fee_after([(2020, of_kind("flat")), (2021, none)]) == 0
  expect fee_after([(2020, of_kind("flat")), (2021, none), (2022, of_kind("flat"))]) == 1500
  house = of_kind("house")
  expect fee_after([(2020, house), (2021, of_kind("flat")), (2021, none), (2022, house)]) == 6000
}

type Area = Int where 1 <= it <= 9

test "each square foot keeps its first price, even if it's given up and comes back" (
  areas: [Area; 6],
) {
  prices = [2, 2, 5, 5, 1, 1]  // For 2020 to 2025.
  var feet = List<Int>(), history = List<(Int, Design?)>()
  for at, area in areas {
    if area > feet.size { feet.grow_to(area, prices[at]) }
    history.push((2020 + at, loft(area)))
    expect fee_after(history) == Dollars(feet[..area].sum())
  }
}

type DrawnDesign = flat | row | house | loft(Area)

fn DrawnDesign.design(self) -> Design {
  match self {
    :flat => Design { kind: "flat" }
    :row => Design { kind: "row" }
    :house => Design { kind: "house" }
    :loft(area) => Design { kind: "loft", square_feet: 150 * area }
  }
}

test "no run of cheaper designs lowers the fee for the one that comes back" (
  drawn: [DrawnDesign; 12],
) {
  // There are two plans a year, from 2020.
  history: List<(Int, Design?)> =
    List.filled_by(12, at => (2020 + at / 2, some(drawn[at].design())))
  for first in 0..12 {
    design = drawn[first].design()
    for last in first + 1..12 {
      year = history[last].0
      expect fee_after(history[..last] + [(year, some(design))]) >= fee_after(history[..first + 1])
      today = day("{year}-06-01")
      if price(sample(), drawn[last].design(), today) >= price(sample(), design, today) { break }
    }
  }
}

test "a fee that's too large is refused" {
  most = Dollars.units(Int.max_value())
  rates = [
    rate("flat", 2020, most),
    rate("flat", 2022, 1),
    rate("house", 2022, 2),
    rate("loft", 2022, most, 1),
  ]
  var fee = HomeFee.new()
  fee.amend(of_kind("flat"), rates, day("2020-06-01"))
  expect fee.amend(each(of_kind("house"), loft(1)), rates, day("2022-06-01")) fails :too_large
}
