// Where each cent of one payment stands, before any spending is matched to it.
part proofs/receipts

import time { Date }
import ./money { Dollars, Money }
import ./problems { Reason }

// What a payment does for one home. A fee stays settled when it goes back unspent.
pub data Share {
  settles: Money = 0,   // Of the home's fee.
  kept: Money = 0,      // What the district still has of that, or has spent.
  returned: Money = 0,  // What it has paid back unspent.
  in_time: Money = 0,   // What it had kept on the deadline, or has now if that's still to come.
}

// The home's weight when unspent money is divided. Paying a refund doesn't change it.
pub fn Share.stake(self) -> Money { @kept + @returned }

// One home's part of an amount.
pub data Part { home: Text, amount: Money }

// Money is overpaid if a fee was lowered, or if more than the fee was paid.
pub type Ground = overpaid | unspent

// `credit` is the part that pays for no home, which the payer can have back.
pub type Receipt {
  pub readonly id: Text,
  pub readonly payer: Text,
  pub readonly collected: Date,
  pub readonly deadline: Date,
  pub readonly amount: Money,
  pub readonly credit: Money,
  pub readonly shares: Map<Text, Share> = Map(),  // By home.
  pub readonly returned: Money = 0,               // What the district has paid back.
}
  claim @amount == @credit + @shares.values().sum(each => each.kept) + @returned
  claim every _, share in @shares { share.kept <= share.settles }

// What a receipt says of its payment, whichever homes it pays for.
pub spec data Terms {
  id: Text,
  payer: Text,
  collected: Date,
  deadline: Date,
  amount: Money,
  returned: Money,
}

pub spec fn Receipt.terms(self) -> Terms {
  Terms {
    id: @id,
    payer: @payer,
    collected: @collected,
    deadline: @deadline,
    amount: @amount,
    returned: @returned,
  }
}

pub spec fn Receipt.settles(self, home: Str) -> Money { @shares.get(home)?.settles else 0 }

pub fn Receipt.new(id: Str, payer: Str, collected: Date, deadline: Date, amount: Money) -> Receipt {
  Receipt { id, payer, collected, deadline, amount, credit: amount }
}

// The part that pays for homes, which is all that the district may spend.
pub fn Receipt.spendable(self) -> Money {
  claim result == @shares.values().sum(each => each.kept)

  @amount - @credit - @returned
}

// What was spendable on the deadline, before any later refund or lowered fee.
pub fn Receipt.spendable_in_time(self) -> Money { @shares.values().sum(share => share.in_time) }

spec fn Receipt.kept_for(self, home: Str) -> Money { @shares.get(home)?.kept else 0 }
spec fn Receipt.returned_for(self, home: Str) -> Money { @shares.get(home)?.returned else 0 }

spec fn Receipt.stakes(self) -> Int {
  @shares.values().sum(each => each.kept.units + each.returned.units)
}

// How far a home would be over its exact share of all the unspent money, if it had this part too.
// `amount` is what's still unspent, and the result is in cents times `stakes`.
spec fn Receipt.excess(self, share: Share, part: Money, amount: Money) -> Int {
  unspent = amount.units + @shares.values().sum(each => each.returned.units)
  (share.returned.units + part.units) * @stakes()
    - unspent * (share.kept.units + share.returned.units)
}

spec fn Receipt.is_any_ahead(self, amount: Money) -> Bool {
  any share in @shares.values() { @excess(share, 0, amount) > 0 }
}

// Whether a part brings its home to within a cent of its exact share. It may be less only if some
// home has had more than its own share.
pub spec fn Receipt.is_fair(self, home: Str, part: Money, amount: Money) -> Bool {
  share = @shares.get(home) else return false
  (part == 0 or @excess(share, part, amount) < @stakes())
    and (@excess(share, part, amount) > -@stakes() or @is_any_ahead(amount))
}

// Divides what's still unspent among the payment's homes. What has gone back is divided along with
// it and then taken off, so that paying one home's part leaves the others' as they were.
pub fn Receipt.divide(self, amount: Money) -> List<Part> {
  require amount <= @spendable()
  claim result.sum(part => part.amount) == amount
  claim every part in result { @is_fair(part.home, part.amount, amount) }
  claim amount == 0 or result.map(part => part.home) == @shares.keys()

  if amount == 0 { return [] }
  (homes, shares) = (@shares.keys(), @shares.values())
  unspent: Dollars = amount + shares.sum(share => share.returned)
  fair = unspent.split_by_weights(shares.map(share => share.stake().units))
    else panic("some of the payment is spendable")
  var owed = List<Money>.filled_by(fair.size, at => max(0, fair[at] - shares[at].returned))

  // A home that has had more than its share leaves the others short.
  spec full = owed
  cut_equally(edit owed, owed.sum() - amount)

  prove shares.map(share => share.stake().units).sum() == @stakes()
  prove unspent.units == amount.units + shares.sum(each => each.returned.units)
  proof divides_fairly(self, amount, fair, full, owed)
  List.filled_by(owed.size, at => Part { home: homes[at], amount: owed[at] })
}

// Takes the same from each amount, as far as it goes, with the odd cents from the last ones.
fn cut_equally(edit amounts: List<Money>, total: Money) {
  require total <= amounts.sum()
  claim amounts.size == (old amounts).size and amounts.sum() == (old amounts).sum() - total
  claim every at, amount in amounts { amount <= (old amounts)[at] }
  claim if total == 0 { amounts == old amounts }

  var left = total
  while left > 0 {
    each = Dollars.units(max(1, left.units / amounts.count(amount => amount > 0)))
    for at in reverse 0..amounts.size {
      invariant amounts.size == (old amounts).size
        and amounts.sum() - left == (old amounts).sum() - total

      cut = min(min(each, amounts[at]), left)
      amounts[at] -= cut
      left -= cut
    }
  }
}

// Pays as much of a home's unpaid fee as the credit covers.
pub fn Receipt.pay_for(edit self, home: Str, edit unpaid: Money) {
  claim old unpaid - unpaid == old @credit - @credit and (unpaid == 0 or @credit == 0)
  claim @terms() == (old self).terms() and unpaid <= old unpaid
  claim every id: Text {
    @settles(id) == (old self).settles(id) + if id == home { old unpaid - unpaid } else { 0 }
  }

  amount = min(unpaid, @credit)
  if amount == 0 { return }
  unpaid -= amount
  @credit -= amount
  edit share = @shares.get_or_insert(home, Share {})
  share.settles += amount
  share.kept += amount
  share.in_time += amount
}

// Settles no more for each home than its limit, and turns the rest back into credit. What's settled
// comes off the limit, so that the next payment gets only what is left of it.
pub fn Receipt.keep_within(edit self, edit limits: Map<Text, Money>, day: Date) {
  claim @terms() == (old self).terms()
  claim every id: Text {
    limit = (old limits).get(id) else 0
    @settles(id) == min((old self).settles(id), limit)
      and (limits.get(id) else 0) == limit - @settles(id)
  }

  for home, edit share in @shares {
    invariant every id: Text {
      was = (old self).settles(id)
      @settles(id) == if _rest.has(id) { was } else { min(was, (old limits).get(id) else 0) }
    }

    invariant every id: Text {
      (limits.get(id) else 0)
        == ((old limits).get(id) else 0) - if _rest.has(id) { 0 } else { @settles(id) }
    }

    edit limit = limits.get(home) else panic("every home that was paid for has a limit")
    settles = min(share.settles, limit)
    kept = min(share.kept, settles)
    limit -= settles
    @credit += share.kept - kept
    in_time = if day <= @deadline { kept } else { share.in_time }
    share = Share { ..share, settles, kept, in_time }
  }
}

// Records that the district paid some of this back. That money can't be spent or refunded again.
// Unspent money counts against the home that it was for, or else is divided among them all.
pub fn Receipt.pay_back(edit self, ground: Ground, amount: Money, day: Date, home: Text?)
    fails Reason {
  claim if succeeds { @returned == old @returned + amount } else { identical(self, old self) }
  claim @terms() == Terms { ..(old self).terms(), returned: @returned }

  // A fee that went back unspent isn't charged again.
  claim every id: Text { @settles(id) == (old self).settles(id) }

  // What one home's owner is paid counts against that home, and no other.
  claim if succeeds and ground is :unspent and home is some(paid) {
    every id: Text {
      moved = if id == paid { amount } else { 0 }
      @kept_for(id) == (old self).kept_for(id) - moved
        and @returned_for(id) == (old self).returned_for(id) + moved
    }
  }

  match ground {
    :overpaid => {
      if amount > @credit { fail :refund_too_large }
      @credit -= amount
    }
    :unspent => {
      if day <= @deadline { fail :refund_too_early }
      most = if home is some(id) { @shares.get(id)?.kept else 0 } else { @spendable() }
      if amount > most { fail :refund_too_large }
      if amount == 0 { return }
      if home is some(id) {
        return_unspent(edit @shares, id, amount)
      } else {
        parts = @divide(amount)
        for at, part in parts {
          invariant @shares.values().sum(each => each.kept) + parts[..at].sum(done => done.amount)
            == (old @shares).values().sum(each => each.kept)

          return_unspent(edit @shares, part.home, part.amount)
        }
      }
    }
  }

  @returned += amount
}

fn return_unspent(edit shares: Map<Text, Share>, home: Str, amount: Money) {
  edit share = shares.get(home) else panic("the payment has kept money for this home")
  share.kept -= amount
  share.returned += amount
}
