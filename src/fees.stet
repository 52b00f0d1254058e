// The fee for one home, as its design changes.
import time { Date }
import ./money { Dollars, Money }
import ./problems { Reason }
import ./rates { Design, Rate, is_price, past_price, price }

// A part of a fee, charged at one day's rates. `base` is that day's price for what was already on
// the permit, and `amount` is what is still charged on top of it.
data Layer { day: Date, base: Money, amount: Money }

// A new HomeFee has no design and no fee, as for a home that isn't on the permit.
pub type HomeFee {
  pub readonly design: Design? = none,
  pub readonly total: Money = 0,
  layers: List<Layer> = [],
}
  claim @total == @layers.sum(layer => layer.amount)
  claim every layer in @layers { layer.amount > 0 }
  claim if @design is none { @layers.is_empty() }

pub fn HomeFee.new() -> HomeFee { HomeFee {} }

fn price_or_zero(rates: [Rate], design: Design?, day: Date) -> Money fails Reason {
  claim if succeeds {
    if design is some(known) { is_price(result, rates, known, day) } else { result == 0 }
  }

  if design is some(known) { price(rates, known, day) } else { 0 }
}

// What is left of these charges if the home is given a cheaper design.
spec fn still_charged(layers: [Layer], design: Design, rates: [Rate]) -> [Layer] fails Reason {
  latest = layers.last() else return []
  earlier = layers[..layers.size - 1]
  cost = past_price(rates, design, latest.day)
  if cost < latest.base { return still_charged(earlier, design, rates) }
  if cost == latest.base { return earlier }
  earlier + [Layer { ..latest, amount: min(cost - latest.base, latest.amount) }]
}

// Gives the home this design on this day, or removes it if that's none.
pub fn HomeFee.amend(edit self, design: Design?, rates: [Rate], day: Date) fails Reason {
  spec was = old self

  claim if succeeds { @design == design } else { identical(self, was) }

  // An unchanged home keeps its fee, and the rates that it was charged at.
  claim if design == was.design { succeeds and identical(self, was) }

  // Current rates are paid on what was added, and on nothing else.
  claim if succeeds and design != was.design and design is not none {
    added = price_or_zero(rates, design, day) - price_or_zero(rates, was.design, day)
    if added >= 0 { @total == was.total + added } else { @total <= was.total }
  }

  // An addition is remembered with its day, and a cheaper design undoes the latest ones first, each
  // at its own day's rates.
  claim if succeeds and design != was.design and design is some(now) {
    base = price_or_zero(rates, was.design, day)
    cost = price(rates, now, day)
    @layers
      == if cost > base {
        was.layers + [Layer { day, base, amount: cost - base }]
      } else if cost == base {
        was.layers
      } else {
        still_charged(was.layers, now, rates)
      }
  }

  // A design is blamed for having no area only if it has none.
  claim if fails :no_area { design is some(given) and given.square_feet is none }

  // Nobody pays for a home that was removed.
  claim if design is none and was.design is not none { succeeds and @total == 0 }

  if design == @design { return }
  new_design = design else {
    self = HomeFee.new()
    return
  }

  base = price_or_zero(rates, @design, day) catch :no_area { fail :no_earlier_area }
  added = price(rates, new_design, day) - base
  if added < 0 {
    self = @reduced_to(new_design, rates)
    return
  }

  @total = Dollars(@total).checked_add(added) else fail :too_large
  if added > 0 { @layers.push(Layer { day, base, amount: added }) }
  @design = design
}

// Undoes the latest addition first, at the rates that were charged for it. An earlier one is
// touched only if the design is cheaper than all that the later ones were added to.
fn HomeFee.reduced_to(self, design: Design, rates: [Rate]) -> HomeFee fails Reason {
  claim if succeeds { result.design == design and result.total <= @total }
  claim if succeeds { result.layers == still_charged(@layers, design, rates) }

  var layers = copy @layers, total = @total
  while layers.pop() is some(latest) {
    invariant if still_charged(layers, design, rates) returns rest {
      still_charged(@layers, design, rates) == rest
    }

    total -= latest.amount
    needed = past_price(rates, design, latest.day) - latest.base
    if needed < 0 { continue }
    amount = min(needed, latest.amount)
    if amount > 0 { layers.push(Layer { ..latest, amount }) }
    total += amount
    break
  }

  HomeFee { design, total, layers }
}

// The fee after an amendment, or none if it's refused. This is for claims, which can't edit.
pub fn HomeFee.amended(self, design: Design?, rates: [Rate], day: Date) -> HomeFee? {
  var fee = copy self
  fee.amend(design, rates, day) catch _ { return none }
  fee
}

// A developer gains nothing by making a home dearer and then changing it back. The fee never ends
// up lower than it was, and if the way back is a reduction, it's just what it was.
pub proof fn undoing_gains_nothing(
  first: HomeFee,
  design: Design,
  rates: [Rate],
  day: Date,
  later: Date,
) {
  claim if first.amended(design, rates, day) returns some(dearer) and dearer.total > first.total {
    if dearer.amended(first.design, rates, later) returns some(restored) {
      restored.total == first.total or restored.total >= dearer.total
    }
  }
}

// Nor does a developer gain by making a home cheaper and then changing it back, however the rates
// move in between.
pub proof fn restoring_gains_nothing(
  first: HomeFee,
  design: Design,
  rates: [Rate],
  day: Date,
  later: Date,
) {
  claim if first.amended(design, rates, day) returns some(cheaper) and cheaper.total < first.total {
    if cheaper.amended(first.design, rates, later) returns some(restored) {
      restored.total >= first.total
    }
  }
}
