// Where each cent of one payment stands, before any spending is matched to it.
import time { Date }
import ./money { Dollars, Money }
import ./problems { Reason }

// How much of a home's fee a payment settles, and how much of that money the district has kept. A
// fee stays settled when it goes back unspent.
pub data Share { settles: Money, kept: Money }

// One home's part of an amount.
pub data Part { home: Text, amount: Money }

// Money is overpaid if a fee was lowered, or if more than the fee was paid.
pub type Ground = overpaid | unspent

// `credit` is the part that pays for no home, which the payer can have back.
pub type Receipt {
  pub readonly id: Text,
  pub readonly payer: Text,
  pub readonly collected: Date,
  pub readonly deadline: Date,
  pub readonly amount: Money,
  pub readonly credit: Money,
  pub readonly shares: Map<Text, Share> = Map(),  // By home.
  pub readonly returned: Money = 0,               // What the district has paid back.
}
  claim @amount == @credit + @shares.values().sum(each => each.kept) + @returned
  claim every _, share in @shares { share.kept <= share.settles }

// What a receipt says of its payment, whichever homes it pays for.
pub spec data Terms {
  id: Text,
  payer: Text,
  collected: Date,
  deadline: Date,
  amount: Money,
  returned: Money,
}

pub spec fn Receipt.terms(self) -> Terms {
  Terms {
    id: @id,
    payer: @payer,
    collected: @collected,
    deadline: @deadline,
    amount: @amount,
    returned: @returned,
  }
}

pub spec fn Receipt.settles(self, home: Str) -> Money { @shares.get(home)?.settles else 0 }

pub fn Receipt.new(id: Str, payer: Str, collected: Date, deadline: Date, amount: Money) -> Receipt {
  Receipt { id, payer, collected, deadline, amount, credit: amount }
}

// The part that pays for homes, which is all that the district may spend.
pub fn Receipt.spendable(self) -> Money {
  claim result == @shares.values().sum(each => each.kept)

  @amount - @credit - @returned
}

// Whether a part is within a cent of its home's exact share of an amount.
pub spec fn Receipt.is_fair(self, home: Str, part: Money, amount: Money) -> Bool {
  share = @shares.get(home) else return false
  whole = @shares.values().sum(each => each.kept.units)
  (part.units * whole - amount.units * share.kept.units).abs() < whole
}

// Divides an amount among the payment's homes, in proportion to what is kept for each.
pub fn Receipt.divide(self, amount: Money) -> List<Part> {
  require amount <= @spendable()
  claim result.sum(part => part.amount) == amount
  claim every part in result { @is_fair(part.home, part.amount, amount) }

  if amount == 0 { return [] }
  homes = @shares.keys()
  parts = Dollars(amount).split_by_weights(@shares.values().map(share => share.kept.units))
    else panic("some of the payment is spendable")
  List.filled_by(parts.size, at => Part { home: homes[at], amount: parts[at] })
}

// Pays as much of a home's unpaid fee as the credit covers.
pub fn Receipt.pay_for(edit self, home: Str, edit unpaid: Money) {
  claim old unpaid - unpaid == old @credit - @credit and (unpaid == 0 or @credit == 0)
  claim @terms() == (old self).terms() and unpaid <= old unpaid
  claim every id: Text {
    @settles(id) == (old self).settles(id) + if id == home { old unpaid - unpaid } else { 0 }
  }

  amount = min(unpaid, @credit)
  if amount == 0 { return }
  unpaid -= amount
  @credit -= amount
  edit share = @shares.get_or_insert(home, Share { settles: 0, kept: 0 })
  share.settles += amount
  share.kept += amount
}

// Settles no more for each home than its limit, and turns the rest back into credit. What's settled
// comes off the limit, so that the next payment gets only what is left of it.
pub fn Receipt.keep_within(edit self, edit limits: Map<Text, Money>) {
  claim @terms() == (old self).terms()
  claim every id: Text {
    limit = (old limits).get(id) else 0
    @settles(id) == min((old self).settles(id), limit)
      and (limits.get(id) else 0) == limit - @settles(id)
  }

  for home, edit share in @shares {
    edit limit = limits.get(home) else panic("every home that was paid for has a limit")
    settles = min(share.settles, limit)
    kept = min(share.kept, settles)
    limit -= settles
    @credit += share.kept - kept
    share = Share { settles, kept }
  }
}

// Records that the district paid some of this back. That money can't be spent or refunded again.
pub fn Receipt.pay_back(edit self, ground: Ground, amount: Money, day: Date) fails Reason {
  claim if succeeds { @returned == old @returned + amount } else { identical(self, old self) }
  claim @terms() == Terms { ..(old self).terms(), returned: @returned }

  // A fee that went back unspent isn't charged again.
  claim every id: Text { @settles(id) == (old self).settles(id) }

  match ground {
    :overpaid => {
      if amount > @credit { fail :refund_too_large }
      @credit -= amount
    }
    :unspent => {
      if day <= @deadline { fail :refund_too_early }
      if amount > @spendable() { fail :refund_too_large }
      parts = @divide(amount)
      for at, part in parts {
        invariant @shares.values().sum(each => each.kept) + parts[..at].sum(done => done.amount)
          == (old @shares).values().sum(each => each.kept)

        edit share = @shares.get(part.home) else panic("the parts are of these shares")
        share.kept -= part.amount
      }
    }
  }

  @returned += amount
}
