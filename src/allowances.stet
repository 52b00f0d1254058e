// Why an overpaid refund may still be paid once its money has gone toward homes, and which charges
// it then comes from.
import time { Date }
import ./money { Dollars, Money }
import ./shares { Part, Share, kept_in, stake_in, total_for, total_kept }

// How much more of a payment may go back as overpaid. `charges` is what the payment has paid toward
// homes while that was above 0, with the latest last.
pub data Allowance { left: Money = 0, charges: List<Part> = [] }

fn Allowance.note_charge(edit self, home: Str, amount: Money) {
  if @left > 0 { @charges.push(Part { home, amount }) }
}

pub fn Allowance.use_up(edit self, amount: Money) {
  @left -= min(amount, @left)
  if @left == 0 { @charges.clear() }
}

// Whether a refund passes over money that has gone back unspent, or may take its place.
pub type Reach = kept | kept_or_returned

fn Reach.of(self, share: Share) -> Money {
  match self {
    :kept => share.kept
    :kept_or_returned => share.stake()
  }
}

spec fn within(reach: Reach, shares: Map<Text, Share>, home: Str) -> Dollars {
  if reach is :kept { kept_in(shares, home) } else { stake_in(shares, home) }
}

// What a refund would take from a payment's charges.
pub data Taken {
  shares: Map<Text, Share>,  // As it would leave them.
  charges: List<Part> = [],  // The latest is first.
  returned: Money = 0,       // How much of it had gone back unspent.
}

// Whether a home's share has lost just what was taken for it, and first from what's kept.
spec fn Taken.is_from(self, shares: Map<Text, Share>, home: Str) -> Bool {
  (after, before) = (@shares.get(home) else Share {}, shares.get(home) else Share {})
  cut = total_for(@charges, home)
  @shares.has(home) == shares.has(home)
    and after.kept == max(0, before.kept - cut)
    and stake_in(@shares, home) == stake_in(shares, home) - cut
    and after.settles == max(0, before.settles - cut)
    and (@returned > 0 or cut <= before.kept)
}

// Takes an amount from the latest charges, or returns none if too little is within reach.
pub fn Allowance.take_back(
  self,
  amount: Money,
  shares: Map<Text, Share>,
  reach: Reach,
  is_in_time: Bool = false,
) -> Taken? {
  spec charges = @charges

  claim if result is some(taken) {
    taken.charges.sum(part => part.amount) == amount
      and total_kept(taken.shares) == total_kept(shares) - amount + taken.returned
      and (taken.returned == 0 or reach is :kept_or_returned)
  }

  claim if result is some(taken) {
    every id: Text {
      taken.is_from(shares, id) and total_for(taken.charges, id) <= total_for(charges, id)
    }
  }

  spec is_all_there = every id: Text { total_for(charges, id) <= within(reach, shares, id) }
  spec is_all_listed = every id: Text { kept_in(shares, id) <= total_for(charges, id) }
  claim if is_all_there and amount <= charges.sum(part => part.amount) { result is not none }
  claim if is_all_listed and amount <= total_kept(shares) { result is not none }

  var taken = Taken { shares }, left = amount
  for at, Part { home, amount: charged } in reverse @charges {
    invariant taken.charges.sum(each => each.amount) == amount - left
    invariant total_kept(taken.shares) + amount - left == total_kept(shares) + taken.returned
    invariant taken.returned == 0 or reach is :kept_or_returned
    invariant every id: Text { taken.is_from(shares, id) }
    invariant if is_all_there {
      left == max(0, amount - charges[at..].sum(each => each.amount))
    }

    invariant if is_all_listed and left > 0 {
      every id: Text { kept_in(taken.shares, id) <= total_for(charges[..at], id) }
    }

    invariant every id: Text { total_for(taken.charges, id) <= total_for(charges[at..], id) }

    if left == 0 { break }
    prove total_for(charges[at..], home) <= total_for(charges, home)
    prove total_for(taken.charges, home) + charged <= total_for(charges, home)
    edit share = taken.shares.get(home) else panic("the payment has paid for this home")
    cut = min(min(left, charged), reach.of(share))
    if cut == 0 { continue }
    kept = min(cut, share.kept)
    left -= cut
    share.settles -= min(cut, share.settles)  // It's 0 if the home has been removed since.
    share.kept -= kept
    share.returned -= cut - kept
    if is_in_time { share.in_time = share.kept }
    taken.charges.push(Part { home, amount: cut })
    taken.returned += cut - kept
  }

  prove if is_all_listed and left > 0 {
    every _, share in taken.shares { share.kept == 0 }
  }

  if left > 0 { none } else { taken }
}

// A refund needs just one of these to cover it.
pub data Allowances {
  // The most that has been overpaid or carried over, less the overpaid refunds since then.
  overpaid: Allowance = Allowance {},
  carried_over: Date? = none,  // The day of the bounce, if some of that was carried over one.

  // The refunds of either kind that are still to come, and would be good with no bounce entered.
  // It's given before the payment pays for anything, so it has all of the charges.
  vouched: Allowance = Allowance {},
}

pub fn Allowances.note_charge(edit self, home: Str, amount: Money) {
  @overpaid.note_charge(home, amount)
  @vouched.note_charge(home, amount)
}

// Forgets this much of each home's latest charges, which the payment no longer pays.
pub fn Allowances.forget(edit self, amounts: Map<Text, Money>) {
  @overpaid.forget(amounts)
  @vouched.forget(amounts)
}

fn Allowance.forget(edit self, amounts: Map<Text, Money>) {
  if not @charges.is_empty() { cut_latest(edit @charges, copy amounts) }
}

// Takes each home's amount off its latest parts, as far as they go.
fn cut_latest(edit parts: List<Part>, take amounts: Map<Text, Money>) {
  claim parts.sum(part => part.amount)
    >= (old parts).sum(part => part.amount) - (old amounts).values().sum()
  claim every id: Text {
    total_for(parts, id) == max(0, total_for(old parts, id) - ((old amounts).get(id) else 0))
  }

  for at in reverse 0..parts.size {
    invariant parts.size == (old parts).size and parts[..at] == (old parts)[..at]
    invariant parts.sum(part => part.amount) - amounts.values().sum()
      == (old parts).sum(part => part.amount) - (old amounts).values().sum()
    invariant every id: Text {
      (amounts.get(id) else 0)
        == max(0, ((old amounts).get(id) else 0) - total_for((old parts)[at..], id))
    }

    invariant every id: Text {
      total_for(parts, id) - (amounts.get(id) else 0)
        == total_for(old parts, id) - ((old amounts).get(id) else 0)
    }

    edit left = amounts.get(parts[at].home) else continue
    cut = min(left, parts[at].amount)
    parts[at].amount -= cut
    left -= cut
  }

  parts.retain(part => part.amount > 0)
}
