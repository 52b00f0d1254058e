// The fee for one home, as its design changes.
import time { Date }
import ./money { Dollars, Money }
import ./problems { Reason }
import ./rates { Design, Rate, past_price, price }

// A part of a fee, charged at one day's rates. `base` is that day's price for what was already on
// the permit, and `amount` is what is still charged on top of it.
data Layer { day: Date, base: Money, amount: Money }

// A new HomeFee has no design and no fee, as for a home that isn't on the permit.
pub type HomeFee {
  pub readonly design: Design? = none,
  pub readonly total: Money = 0,
  layers: List<Layer> = [],
}
  claim @total == @layers.sum(layer => layer.amount)

pub fn HomeFee.new() -> HomeFee { HomeFee {} }

fn price_or_zero(rates: [Rate], design: Design?, day: Date) -> Money fails Reason {
  if design is some(known) { price(rates, known, day) } else { 0 }
}

// Gives the home this design on this day, or removes it if that's none.
pub fn HomeFee.amend(edit self, design: Design?, rates: [Rate], day: Date) fails Reason {
  spec was = old self

  claim if succeeds { @design == design } else { identical(self, was) }

  // An unchanged home keeps its fee, and the rates that it was charged at.
  claim if design == was.design { succeeds and identical(self, was) }

  // Current rates are paid on what was added, and on nothing else.
  claim if succeeds and design != was.design and design is not none {
    added = price_or_zero(rates, design, day) - price_or_zero(rates, was.design, day)
    if added >= 0 { @total == was.total + added } else { @total <= was.total }
  }

  // Nobody pays for a home that was removed.
  claim if design is none and was.design is not none { succeeds and @total == 0 }

  if design == @design { return }
  new_design = design else {
    self = HomeFee.new()
    return
  }

  base = price_or_zero(rates, @design, day)
  added = price(rates, new_design, day) - base
  if added < 0 {
    self = @reduced_to(new_design, rates)
    return
  }

  @total = Dollars(@total).checked_add(added) else fail :too_large
  if added > 0 { @layers.push(Layer { day, base, amount: added }) }
  @design = design
}

// Undoes the latest addition first, at the rates that were charged for it. An earlier one is
// touched only if the design is cheaper than all that the later ones were added to.
fn HomeFee.reduced_to(self, design: Design, rates: [Rate]) -> HomeFee fails Reason {
  claim if succeeds { result.design == design and result.total <= @total }

  var layers = copy @layers, total = @total
  while layers.pop() is some(latest) {
    total -= latest.amount
    needed = past_price(rates, design, latest.day) - latest.base
    if needed < 0 { continue }
    amount = min(needed, latest.amount)
    if amount > 0 { layers.push(Layer { ..latest, amount }) }
    total += amount
    break
  }

  HomeFee { design, total, layers }
}
