// Where each cent of one payment stands, before any spending is matched to it.
import time { Date }
import ./allowances { Allowances, Taken }
import ./dividing { return_unspent, spread_unspent }
import ./money { Dollars, Money }
import ./problems { Reason }
import ./shares { Part, Share, by_home, kept_in, stake_in, total_for, total_kept }

// Money is overpaid if a fee was lowered, or if more than the fee was paid.
pub type Ground = overpaid | unspent

// An overpaid refund that took the place of unspent money which had gone back to the same payer.
// `left` is what the district then had of the payment, or had spent.
pub data Swap { date: Date, left: Money }

// `credit` is the part that pays for no home, which the payer can have back.
pub type Receipt {
  pub readonly id: Text,
  pub readonly payer: Text,
  pub readonly collected: Date,
  pub readonly deadline: Date,
  pub readonly amount: Money,
  pub readonly homes: List<Text>?,  // If it's marked, all that it may pay for, in order.
  pub readonly credit: Money,
  pub readonly shares: Map<Text, Share> = Map(),  // By home.
  pub readonly returned: Money = 0,               // What the district has paid back.
  pub readonly allowances: Allowances = Allowances {},
  pub readonly swaps: List<Swap> = [],
}
  claim @amount == @credit + total_kept(@shares) + @returned
  claim every _, share in @shares { share.kept <= share.settles }

  // A payment that names homes never pays for any other.
  claim every id, _ in @shares { is_allowed(id, @homes) }

  // Money that was overpaid can be traced to the homes that it has paid for since.
  claim @allowances.overpaid.left <= @credit + @allowances.overpaid.charges.sum(part => part.amount)
  claim every id: Text {
    total_for(@allowances.overpaid.charges, id) <= stake_in(@shares, id)
  }

  // So can all of its stakes in homes, for as long as a refund is vouched for.
  claim @allowances.vouched.left <= @amount - @returned
  claim @allowances.vouched.left == 0 or every id: Text {
    stake_in(@shares, id) <= total_for(@allowances.vouched.charges, id)
  }

pub spec fn is_allowed(home: Str, named: List<Text>?) -> Bool {
  if named is some(ids) { ids.has(home) } else { true }
}

// What a receipt says of its payment, whichever homes it pays for.
pub spec data Terms {
  id: Text,
  payer: Text,
  collected: Date,
  deadline: Date,
  amount: Money,
  homes: List<Text>?,
  returned: Money,
}

pub spec fn Receipt.terms(self) -> Terms {
  Terms {
    id: @id,
    payer: @payer,
    collected: @collected,
    deadline: @deadline,
    amount: @amount,
    homes: @homes,
    returned: @returned,
  }
}

pub spec fn Receipt.settles(self, home: Str) -> Money { @shares.get(home)?.settles else 0 }

pub fn Receipt.new(
  id: Str,
  payer: Str,
  collected: Date,
  deadline: Date,
  amount: Money,
  take homes: List<Text>? = none,
) -> Receipt {
  Receipt { id, payer, collected, deadline, amount, homes, credit: amount }
}

pub fn Receipt.is_marked(self) -> Bool { @homes is not none }

// The part that pays for homes, which is all that the district may spend.
pub fn Receipt.spendable(self) -> Money {
  claim result == total_kept(@shares)

  @amount - @credit - @returned
}

// What was spendable on the deadline, before any later refund or lowered fee.
pub fn Receipt.spendable_in_time(self) -> Money { @shares.values().sum(share => share.in_time) }

// How much of each home's fee the payment settles, in order of id. If a home has a cap, it's no
// more than that, and comes off it.
pub fn Receipt.pays_for(self, edit caps: Map<Text, Money>) -> List<Part> {
  claim every part in result { part.amount > 0 and @shares.has(part.home) }
  claim every id: Text {
    if (old caps).get(id) is some(cap) {
      total_for(result, id) == min(@settles(id), cap)
        and caps.get(id) is some(left)
        and left == cap - total_for(result, id)
    } else {
      total_for(result, id) == @settles(id) and not caps.has(id)
    }
  }

  var parts = List<Part>()
  for home, share in @shares {
    var amount = share.settles
    if edit caps.get(home) is some(cap) {
      amount = min(amount, cap)
      cap -= amount
    }

    if amount > 0 { parts.push(Part { home, amount }) }
  }

  parts.sort_by(part => part.home[..])
  parts
}

pub spec fn Receipt.kept_for(self, home: Str) -> Money { @shares.get(home)?.kept else 0 }
pub spec fn Receipt.gone_for(self, home: Str) -> Dollars { @settles(home) - @kept_for(home) }
spec fn Receipt.returned_for(self, home: Str) -> Money { @shares.get(home)?.returned else 0 }

// Pays as much of a home's unpaid fee as the credit covers, and returns how much that was.
pub fn Receipt.pay_for(edit self, home: Str, unpaid: Money) -> Money {
  proved require is_allowed(home, @homes)
  claim result == min(unpaid, old @credit) and @credit == old @credit - result
  claim @terms() == (old self).terms()
  claim every id: Text { @gone_for(id) == (old self).gone_for(id) }
  claim every id: Text {
    @settles(id) == (old self).settles(id) + if id == home { result } else { 0 }
  }

  amount = min(unpaid, @credit)
  if amount == 0 { return 0 }
  @credit -= amount
  edit share = @shares.get_or_insert(home, Share {})
  share.settles += amount
  share.kept += amount
  share.in_time += amount
  @allowances.note_charge(home, amount)
  amount
}

// How much may go back as overpaid without being vouched for.
pub fn Receipt.refundable(self) -> Money { @allowances.overpaid.left }

// Call this once the credit has paid what it can. What's left is overpaid, and may be paid back on
// any later day.
pub fn Receipt.note_overpaid(edit self) {
  claim @refundable() == max((old self).refundable(), @credit) and @credit == old @credit
  claim every id: Text {
    @settles(id) == (old self).settles(id) and @gone_for(id) == (old self).gone_for(id)
  }

  @allowances.overpaid.left = max(@refundable(), @credit)
}

// Lets this much of a new payment be paid back as overpaid, as it could be before a bounce,
// whatever homes it goes on to pay for.
pub fn Receipt.carry_over(edit self, amount: Money, bounce: Date) {
  require amount <= @credit

  // A payment that carries nothing over is judged as if there had been no bounce.
  if amount == 0 { return }
  @allowances.overpaid.left = amount
  @allowances.carried_over = bounce
}

// Accepts a new payment's overpaid refunds until all of its refunds come to this much.
pub fn Receipt.vouch_for(edit self, amount: Money) {
  require amount <= @credit
  proved require @shares.is_empty()

  @allowances.vouched.left = amount
}

fn Receipt.vouched(self) -> Money { @allowances.vouched.left }
pub fn Receipt.is_vouched_for(self, amount: Money) -> Bool { amount <= @vouched() }

// What the payment's overpaid refunds may come to, counting those that have been paid. Money that
// has gone back unspent can't go back again, but other money may stand in for it if it's all the
// payer's.
pub fn Receipt.overpaid_limit(self, is_all_payers: Bool) -> Money {
  traced = by_home(@allowances.overpaid.charges)
    .map((home, amount) => min(amount, @shares[home].kept))
    .sum()
  left = @credit + if is_all_payers { @spendable() } else { traced }
  @returned - @shares.values().sum(share => share.returned) + min(@refundable(), left)
}

// Takes what was carried over a bounce to be in the latest charges, so that no earlier one can
// stand in for it once it has gone back unspent.
fn Receipt.place_carried_over(edit self) {
  edit overpaid = @allowances.overpaid

  // If too little is there, some has gone back already, and it was placed then.
  latest = overpaid.take_back(max(0, overpaid.left - @credit), @shares, :kept) else return
  overpaid.charges = latest.charges.reversed()
}

// Keeps no more for each home than its fee, and turns the rest back into credit. What's kept comes
// off the fee, so that the next payment gets only what is left of it. `fees` has every home in the
// plan, so any other has been removed.
pub fn Receipt.keep_within(edit self, edit fees: Map<Text, Money>, day: Date) {
  claim @terms() == (old self).terms()
  claim every id: Text { fees.has(id) == (old fees).has(id) }
  claim every id: Text {
    fee = (old fees).get(id) else 0
    @kept_for(id) == min((old self).kept_for(id), fee)
      and (fees.get(id) else 0) == fee - @kept_for(id)
  }

  claim every id: Text {
    @gone_for(id) == if fees.has(id) { (old self).gone_for(id) } else { 0 }
  }

  var freed = Map<Text, Money>()
  for home, edit share in @shares {
    invariant every id: Text { fees.has(id) == (old fees).has(id) }
    invariant every id: Text {
      was = (old self).kept_for(id)
      @kept_for(id) == if _rest.has(id) { was } else { min(was, (old fees).get(id) else 0) }
    }

    invariant every id: Text {
      (fees.get(id) else 0)
        == ((old fees).get(id) else 0) - if _rest.has(id) { 0 } else { @kept_for(id) }
    }

    invariant every id: Text {
      @gone_for(id) == if _rest.has(id) or fees.has(id) { (old self).gone_for(id) } else { 0 }
    }

    invariant @credit == old @credit + freed.values().sum()
    invariant every id: Text {
      stake_in(@shares, id) + (freed.get(id) else 0) == stake_in(old @shares, id)
        and kept_in(@shares, id) + (freed.get(id) else 0) == kept_in(old @shares, id)
        and not (_rest.has(id) and freed.has(id))
    }

    var kept: Money = 0, settles: Money = 0
    if edit fees.get(home) is some(fee) {
      kept = min(share.kept, fee)
      settles = share.settles - (share.kept - kept)
      fee -= kept
    }

    @credit += share.kept - kept
    if kept < share.kept { freed[home] = share.kept - kept }
    in_time = if day <= @deadline { kept } else { share.in_time }
    share = Share { ..share, settles, kept, in_time }
  }

  @allowances.forget(freed)
}

// Only unmarked money that's within its deadline makes way for a marked payment.
pub fn Receipt.may_move(self, day: Date) -> Bool { not @is_marked() and day <= @deadline }

// Turns up to this much of what pays for a home back into credit, if it may move, and returns how
// much that was.
pub fn Receipt.give_up(edit self, home: Str, most: Money, day: Date) -> Money {
  claim result
    == if @homes is none and day <= @deadline { min(most, (old self).kept_for(home)) } else { 0 }
  claim @terms() == (old self).terms() and @credit == old @credit + result
  claim every id: Text { @gone_for(id) == (old self).gone_for(id) }
  claim every id: Text {
    @settles(id) == (old self).settles(id) - if id == home { result } else { 0 }
  }

  if not @may_move(day) { return 0 }
  edit share = @shares.get(home) else return 0
  amount = min(most, share.kept)
  if amount == 0 { return 0 }
  share.settles -= amount
  share.kept -= amount
  share.in_time = share.kept
  @credit += amount
  var freed = Map<Text, Money>()
  freed[home] = amount
  @allowances.forget(freed)
  amount
}

pub spec fn Receipt.has_returned_unspent(self) -> Bool {
  any _, share in @shares { share.returned > 0 }
}

// Records that the district paid back money that is overpaid, or was on an earlier day. If the
// credit isn't enough, this returns the charges that the rest came from, which are unpaid again.
// `is_all_payers` says that unspent fees go to the payer too.
pub fn Receipt.pay_back_overpaid(
  edit self,
  amount: Money,
  day: Date,
  is_all_payers: Bool,
) -> List<Part> fails Reason {
  spec was = old self

  claim if succeeds { @returned == was.returned + amount } else { identical(self, was) }
  claim @terms() == Terms { ..was.terms(), returned: @returned }

  // What was overpaid can go back once, unless some of the payment has gone back unspent.
  claim if succeeds { @refundable() == max(0, was.refundable() - amount) }
  claim if succeeds { @vouched() == max(0, was.vouched() - amount) }
  claim if was.is_vouched_for(amount) { succeeds } else { fails or amount <= was.refundable() }
  claim if amount <= was.refundable() and (amount <= was.credit or not was.has_returned_unspent()) {
    succeeds
  }

  // If that went to the payer, it's enough that this much of the payment hasn't gone back.
  claim if is_all_payers and day > was.deadline {
    if amount <= min(was.refundable(), was.amount - was.returned) { succeeds }
  }

  // It comes from the credit first, and the rest no longer pays for any home.
  claim if succeeds {
    @credit == max(0, was.credit - amount) and result.is_empty() == (amount <= was.credit)
  }

  claim if succeeds {
    every id: Text {
      @settles(id) == was.settles(id) - total_for(result, id) and @kept_for(id) <= was.kept_for(id)
    }
  }

  // Unless it's a swap, that's just the money that the district has kept for those homes.
  claim @swaps == was.swaps or is_all_payers and day > was.deadline
  claim @swaps == was.swaps or @swaps == was.swaps + [Swap { date: day, left: @spendable() }]
  claim if succeeds and @swaps == was.swaps {
    result.sum(part => part.amount) == max(0, amount - was.credit)
      and every id: Text { @kept_for(id) == was.kept_for(id) - total_for(result, id) }
  }

  if amount > @refundable() and not @is_vouched_for(amount) { fail :refund_too_large }
  var unpaid = List<Part>()
  if amount > @credit {
    taken = @find_in_charges(amount, day, is_all_payers) else fail :refund_too_large
    cuts = by_home(taken.charges)
    unpaid = settled_of(cuts, @shares)
    @shares = take taken.shares
    @allowances.forget(cuts)

    // What had gone back is divided among the homes again, as if this refund had been paid first.
    if taken.returned > 0 {
      spread_unspent(edit @shares, taken.returned)
      @swaps.push(Swap { date: day, left: @amount - @returned - amount })
    }
  }

  @credit -= min(amount, @credit)
  @returned += amount
  @allowances.overpaid.use_up(amount)
  @allowances.vouched.use_up(amount)
  unpaid
}

// How much of each home's amount settles its fee. None does if the home has been removed.
fn settled_of(amounts: Map<Text, Money>, shares: Map<Text, Share>) -> List<Part> {
  claim result.size == amounts.size
  claim every id: Text {
    total_for(result, id) == min(amounts.get(id) else 0, shares.get(id)?.settles else 0)
  }

  claim if every id, amount in amounts { amount <= (shares.get(id)?.settles else 0) } {
    result.sum(part => part.amount) == amounts.values().sum()
  }

  var parts = List<Part>()
  for home, amount in amounts {
    parts.push(Part { home, amount: min(amount, shares[home].settles) })
  }

  parts
}

// Finds the part of an overpaid refund that's beyond the credit.
fn Receipt.find_in_charges(self, amount: Money, day: Date, is_all_payers: Bool) -> Taken? {
  proved require amount > @credit

  (rest, is_in_time) = (amount - @credit, day <= @deadline)
  (overpaid, vouched) = (@allowances.overpaid, @allowances.vouched)
  widest = if @is_vouched_for(amount) { vouched } else { overpaid }

  // Money that has gone back to an owner is out of reach, and none goes back before the deadline.
  if not is_all_payers or is_in_time { return widest.take_back(rest, @shares, :kept, is_in_time) }

  // A payer's refund passes over such money too, if it can. It looks only in what was overpaid, or
  // a vouched one would reach an older charge where, with no bounce, it would have been a swap.
  if amount <= overpaid.left and overpaid.take_back(rest, @shares, :kept) is some(taken) {
    return taken
  }

  // A swap needs other money that the district has kept, to stand in for what has gone back.
  if rest > @spendable() { return none }
  widest.take_back(rest, @shares, :kept_or_returned)
}

// Records that the district paid back money that went unspent, which can't be spent or refunded
// again. It counts against the home that it was for, or else is divided among them all.
pub fn Receipt.pay_back_unspent(edit self, amount: Money, day: Date, home: Text?) fails Reason {
  claim if succeeds { @returned == old @returned + amount } else { identical(self, old self) }
  claim @terms() == Terms { ..(old self).terms(), returned: @returned }
  claim if succeeds { @vouched() == max(0, (old self).vouched() - amount) }

  // A fee that went back unspent isn't charged again.
  claim every id: Text {
    @settles(id) == (old self).settles(id) and @kept_for(id) <= (old self).kept_for(id)
  }

  // What one home's owner is paid counts against that home, and no other.
  claim if succeeds and home is some(paid) {
    every id: Text {
      moved = if id == paid { amount } else { 0 }
      @kept_for(id) == (old self).kept_for(id) - moved
        and @returned_for(id) == (old self).returned_for(id) + moved
    }
  }

  if day <= @deadline { fail :refund_too_early }
  most = if home is some(id) { @shares.get(id)?.kept else 0 } else { @spendable() }
  if amount > most { fail :refund_too_large }
  if @allowances.carried_over is some(bounce) and bounce <= day { @place_carried_over() }
  if amount == 0 { return }
  if home is some(id) {
    return_unspent(edit @shares, id, amount)
  } else {
    spread_unspent(edit @shares, amount)
  }

  @returned += amount
  @allowances.vouched.use_up(amount)
}

// The rest are for claims about all of a permit's receipts, by id.

pub spec fn terms_of(receipts: Map<Text, Receipt>, id: Str) -> Terms? {
  if receipts.get(id) is some(receipt) { receipt.terms() } else { none }
}

pub spec fn refundable(receipts: Map<Text, Receipt>, id: Str) -> Money {
  receipts.get(id)?.refundable() else 0
}

pub spec fn credit_of(receipts: Map<Text, Receipt>, id: Str) -> Money {
  receipts.get(id)?.credit else 0
}

pub spec fn settled(receipts: Map<Text, Receipt>, home: Str) -> Dollars {
  receipts.values().sum(receipt => receipt.settles(home))
}

// What the district still has of the money that was paid for a home, or has spent.
pub spec fn kept(receipts: Map<Text, Receipt>, home: Str) -> Dollars {
  receipts.values().sum(receipt => receipt.kept_for(home))
}

// What has gone back unspent, and still settles a home's fee.
pub spec fn gone(receipts: Map<Text, Receipt>, home: Str) -> Dollars {
  receipts.values().sum(receipt => receipt.gone_for(home))
}

pub proof fn settled_is_kept_or_gone(receipts: Map<Text, Receipt>) {
  claim every id: Text {
    settled(receipts, id) == kept(receipts, id) + gone(receipts, id) and gone(receipts, id) >= 0
  }
}
