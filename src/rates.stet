// What a home costs under a zone's rates on a given day.
import time { Date }
import ./money { Dollars, Money }
import ./problems { Reason }

pub type SquareFeet = Int where it >= 1, "must be at least 1"

// All that the fee for a home depends on.
pub data Design { kind: Text, square_feet: SquareFeet? = none }

// The price of one kind of home, until a later rate for that kind replaces it.
pub data Rate { kind: Text, from: Date, per_home: Money = 0, per_square_foot: Money = 0 }

// The rate for a kind of home on a day, or its first rate if it had none yet.
pub spec fn applies(rate: Rate, rates: [Rate], kind: Str, day: Date) -> Bool {
  rate.kind == kind and every other in rates {
    if other.kind == kind {
      if other.from <= day {
        other.from <= rate.from and rate.from <= day
      } else {
        rate.from <= other.from
      }
    }
  }
}

// Whether this is what a design costs at the rates of a day.
pub spec fn is_price(amount: Money, rates: [Rate], design: Design, day: Date) -> Bool {
  any rate in rates {
    applies(rate, rates, design.kind, day)
      and amount == rate.per_home + rate.per_square_foot * (design.square_feet else 0)
  }
}

fn rate_in_force(rates: [Rate], kind: Str, day: Date) -> Rate? {
  claim (result is none) == every rate in rates { rate.kind != kind or rate.from > day }
  claim if result is some(found) {
    rates.has(found) and found.kind == kind and found.from <= day
  }

  claim if result is some(found) {
    every rate in rates {
      if rate.kind == kind and rate.from <= day { rate.from <= found.from }
    }
  }

  rates.filter(rate => rate.kind == kind and rate.from <= day).max_by(rate => rate.from)
}

fn Rate.price(self, design: Design) -> Money fails Reason {
  claim if succeeds {
    result == @per_home + @per_square_foot * (design.square_feet else 0)
  }

  if @per_square_foot == 0 { return @per_home }
  area = design.square_feet else fail :no_area
  for_area = Dollars(@per_square_foot).mul_div(area, 1, :down) else fail :too_large
  for_area.checked_add(@per_home) else fail :too_large
}

pub fn price(rates: [Rate], design: Design, day: Date) -> Money fails Reason {
  claim if succeeds { is_price(result, rates, design, day) }

  // A home is refused for want of a rate just when none is in force.
  claim (fails :no_rate) == every rate in rates { rate.kind != design.kind or rate.from > day }

  rate = rate_in_force(rates, design.kind, day) else fail :no_rate
  rate.price(design)
}

// What a design would have cost on an earlier day. If its kind had no rate yet, the first rate that
// it was given stands in.
pub fn past_price(rates: [Rate], design: Design, day: Date) -> Money fails Reason {
  claim if succeeds { is_price(result, rates, design, day) }

  first =
    rates.filter(rate => rate.kind == design.kind).min_by(rate => rate.from) else fail :no_rate
  price(rates, design, if first.from > day { first.from } else { day })
}
