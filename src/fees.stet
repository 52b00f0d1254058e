// The fee for one home, as its design changes.
import time { Date }
import ./money { Dollars, Money }
import ./problems { Reason }
import ./rates { Design, Rate, is_price, past_price, price }

// A part of a fee, charged at one day's rates. `base` is that day's price for what was already on
// the permit, and `amount` is what is still charged on top of it.
data Layer { day: Date, base: Money, amount: Money }

// A new HomeFee has no design and no fee, as for a home that isn't on the permit.
pub type HomeFee {
  pub readonly design: Design? = none,
  pub readonly total: Money = 0,
  layers: List<Layer> = [],
  remembered: Frozen<HomeFee>? = none,  // What it was just before the home was made cheaper.
}
  claim @total == @layers.sum(layer => layer.amount)
  claim every layer in @layers { layer.amount > 0 }
  claim if @design is none { @layers.is_empty() }
  claim if @remembered is some(dearer) {
    @design is not none and dearer.design != @design and dearer.remembered is none
  }
  claim if @remembered is some(dearer) { @total <= dearer.total }

pub fn HomeFee.new() -> HomeFee { HomeFee {} }

// The design and charges from which the next design is priced.
fn HomeFee.origin(self) -> HomeFee {
  if @remembered is some(dearer) { dearer.value } else { self }
}

fn price_or_zero(rates: [Rate], design: Design?, day: Date) -> Money fails Reason {
  claim if succeeds {
    if design is some(known) { is_price(result, rates, known, day) } else { result == 0 }
  }

  if design is some(known) { price(rates, known, day) } else { 0 }
}

// What is left of these charges if the home is given a cheaper design.
spec fn still_charged(layers: [Layer], design: Design, rates: [Rate]) -> [Layer] fails Reason {
  latest = layers.last() else return []
  earlier = layers[..layers.size - 1]
  cost = past_price(rates, design, latest.day)
  if cost < latest.base { return still_charged(earlier, design, rates) }
  if cost == latest.base { return earlier }
  earlier + [Layer { ..latest, amount: min(cost - latest.base, latest.amount) }]
}

// Whether a home that was made cheaper is charged what these rates leave of its remembered fee. A
// new HomeFee is, and `amend` keeps it so.
pub spec fn HomeFee.follows(self, rates: [Rate]) -> Bool {
  dearer = @remembered else return true
  @design is some(design)
    and still_charged(dearer.layers, design, rates) returns left
    and @layers == left
}

// Gives the home this design on this day, or removes it if that's none.
pub fn HomeFee.amend(edit self, design: Design?, rates: [Rate], day: Date) fails Reason {
  spec was = old self

  claim if succeeds { @design == design } else { identical(self, was) }

  // An unchanged home keeps its fee, and the rates that it was charged at.
  claim if design == was.design { succeeds and identical(self, was) }

  // Any other design is priced as if the home went straight to it from the remembered one, if there
  // is one. So going back to that design restores its fee and its rates.
  spec from = was.remembered?.value else was
  spec is_new = design != was.design and design != from.design
  claim if design == from.design { succeeds and identical(self, from) }

  // Current rates are paid on what was added, and on nothing else.
  claim if succeeds and is_new and design is not none {
    added = price_or_zero(rates, design, day) - price_or_zero(rates, from.design, day)
    if added >= 0 { @total == from.total + added } else { @total <= from.total }
  }

  // An addition is remembered with its day, and a cheaper design undoes the latest ones first, each
  // at its own day's rates.
  claim if succeeds and is_new and design is some(now) {
    base = price_or_zero(rates, from.design, day)
    cost = price(rates, now, day)
    @layers
      == if cost > base {
        from.layers + [Layer { day, base, amount: cost - base }]
      } else if cost == base {
        from.layers
      } else {
        still_charged(from.layers, now, rates)
      }
  }

  // What the home gave up is remembered for just as long as its designs are cheaper.
  claim if succeeds and is_new and design is some(now) {
    if price(rates, now, day) < price_or_zero(rates, from.design, day) {
      identical(@remembered?.value, from)
    } else {
      @remembered is none
    }
  }

  claim if was.follows(rates) { @follows(rates) }

  // A design is blamed for having no area only if it has none.
  claim if fails :no_area { design is some(given) and given.square_feet is none }

  // Nobody pays for a home that was removed.
  claim if design is none and was.design is not none { succeeds and @total == 0 }

  if design == @design { return }
  new_design = design else {
    self = HomeFee.new()
    return
  }

  var fee = @origin()
  if design != fee.design { fee.redesign(new_design, rates, day) }
  self = fee
}

fn HomeFee.redesign(edit self, design: Design, rates: [Rate], day: Date) fails Reason {
  proved require @remembered is none and @design != design

  base = price_or_zero(rates, @design, day) catch :no_area { fail :no_earlier_area }
  added = price(rates, design, day) - base
  if added < 0 {
    self = HomeFee { ..@reduced_to(design, rates), remembered: Frozen.of(self) }
    return
  }

  @total = Dollars(@total).checked_add(added) else fail :too_large
  if added > 0 { @layers.push(Layer { day, base, amount: added }) }
  @design = design
}

// Undoes the latest addition first, at the rates that were charged for it. An earlier one is
// touched only if the design is cheaper than all that the later ones were added to.
fn HomeFee.reduced_to(self, design: Design, rates: [Rate]) -> HomeFee fails Reason {
  claim if succeeds { result.design == design and result.total <= @total }
  claim if succeeds { result.layers == still_charged(@layers, design, rates) }

  var layers = copy @layers, total = @total
  while layers.pop() is some(latest) {
    invariant if still_charged(layers, design, rates) returns rest {
      still_charged(@layers, design, rates) == rest
    }

    total -= latest.amount
    needed = past_price(rates, design, latest.day) - latest.base
    if needed < 0 { continue }
    amount = min(needed, latest.amount)
    if amount > 0 { layers.push(Layer { ..latest, amount }) }
    total += amount
    break
  }

  HomeFee { design, total, layers }
}

// The fee after an amendment, or none if it's refused. This is for claims, which can't edit.
pub fn HomeFee.amended(self, design: Design?, rates: [Rate], day: Date) -> HomeFee? {
  var fee = copy self
  fee.amend(design, rates, day) catch _ { return none }
  fee
}

// A developer gains nothing by making a home dearer and then changing it back. The fee never ends
// up lower than it was. If it had given nothing up, and the way back is a reduction, it's just what
// it was.
pub proof fn undoing_gains_nothing(
  first: HomeFee,
  design: Design,
  rates: [Rate],
  day: Date,
  later: Date,
) {
  require first.follows(rates)

  claim if first.amended(design, rates, day) returns some(dearer) and dearer.total > first.total {
    if dearer.amended(first.design, rates, later) returns some(restored) {
      restored.total == first.total
        or restored.total >= dearer.total
        or first.remembered is not none and restored.total > first.total
    }
  }
}

// Nor does a developer gain by making a home cheaper and then changing it back, however the rates
// move in between. If it had given nothing else up, the fee is just what it was.
pub proof fn restoring_gains_nothing(
  first: HomeFee,
  design: Design,
  rates: [Rate],
  day: Date,
  later: Date,
) {
  require first.follows(rates)

  claim if first.amended(design, rates, day) returns some(cheaper) and cheaper.total < first.total {
    if cheaper.amended(first.design, rates, later) returns some(restored) {
      restored.total == first.total or first.remembered is not none and restored.total > first.total
    }
  }
}
