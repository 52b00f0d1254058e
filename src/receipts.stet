// Where each cent of one payment stands, before any spending is matched to it.
import time { Date }
import ./money { Money }

// The part of a payment that pays for one home.
pub data Share { home: Text, amount: Money }

// `credit` is the part that pays for no home, which the payer can have back.
pub type Receipt {
  pub readonly id: Text,
  pub readonly payer: Text,
  pub readonly collected: Date,
  pub readonly deadline: Date,
  pub readonly amount: Money,
  pub readonly credit: Money,
  pub readonly shares: List<Share> = [],
}
  claim @amount == @credit + @shares.sum(share => share.amount)

pub fn Receipt.new(id: Str, payer: Str, collected: Date, deadline: Date, amount: Money) -> Receipt {
  Receipt { id, payer, collected, deadline, amount, credit: amount }
}

// The part that pays for homes, which is all that the district may spend.
pub fn Receipt.spendable(self) -> Money {
  claim result == @shares.sum(share => share.amount)

  @amount - @credit
}

// Pays as much of a home's unpaid fee as the credit covers.
pub fn Receipt.pay_for(edit self, home: Str, edit unpaid: Money) {
  claim old unpaid - unpaid == old @credit - @credit and (unpaid == 0 or @credit == 0)

  amount = min(unpaid, @credit)
  if amount == 0 { return }
  unpaid -= amount
  @credit -= amount
  @shares.push(Share { home, amount })
}

// Keeps no more for each home than its limit, and turns the rest back into credit. What's kept
// comes off the limit, so that the next payment gets only what is left of it.
pub fn Receipt.keep_within(edit self, edit limits: Map<Text, Money>) {
  var kept = List<Share>(), credit = @credit
  for at, share in @shares {
    invariant credit + kept.sum(each => each.amount)
      == @credit + @shares[..at].sum(each => each.amount)

    edit limit = limits.get(share.home) else panic("every home that was paid for has a limit")
    amount = min(share.amount, limit)
    limit -= amount
    credit += share.amount - amount
    if amount > 0 { kept.push(Share { ..share, amount }) }
  }

  @shares = kept
  @credit = credit
}
