// Where each cent of one payment stands, before any spending is matched to it.
import time { Date }
import ./money { Dollars, Money }

// One home's part of an amount.
pub data Share { home: Text, amount: Money }

// `credit` is the part that pays for no home, which the payer can have back.
pub type Receipt {
  pub readonly id: Text,
  pub readonly payer: Text,
  pub readonly collected: Date,
  pub readonly deadline: Date,
  pub readonly amount: Money,
  pub readonly credit: Money,
  pub readonly shares: Map<Text, Money> = Map(),  // What it pays for each home.
}
  claim @amount == @credit + @shares.values().sum()

pub fn Receipt.new(id: Str, payer: Str, collected: Date, deadline: Date, amount: Money) -> Receipt {
  Receipt { id, payer, collected, deadline, amount, credit: amount }
}

// The part that pays for homes, which is all that the district may spend.
pub fn Receipt.spendable(self) -> Money {
  claim result == @shares.values().sum()

  @amount - @credit
}

// Divides an amount among the payment's homes, in proportion to what it paid for each.
pub fn Receipt.divide(self, amount: Money) -> List<Share> {
  require amount <= @spendable()
  claim result.sum(part => part.amount) == amount

  if amount == 0 { return [] }
  homes = @shares.keys()
  parts = Dollars(amount).split_by_weights(@shares.values().map(share => share.units))
    else panic("some of the payment is spendable")
  List.filled_by(parts.size, at => Share { home: homes[at], amount: parts[at] })
}

// Pays as much of a home's unpaid fee as the credit covers.
pub fn Receipt.pay_for(edit self, home: Str, edit unpaid: Money) {
  claim old unpaid - unpaid == old @credit - @credit and (unpaid == 0 or @credit == 0)

  amount = min(unpaid, @credit)
  if amount == 0 { return }
  unpaid -= amount
  @credit -= amount
  @shares.get_or_insert(home, 0) += amount
}

// Keeps no more for each home than its limit, and turns the rest back into credit. What's kept
// comes off the limit, so that the next payment gets only what is left of it.
pub fn Receipt.keep_within(edit self, edit limits: Map<Text, Money>) {
  for home, edit share in @shares {
    edit limit = limits.get(home) else panic("every home that was paid for has a limit")
    kept = min(share, limit)
    limit -= kept
    @credit += share - kept
    share = kept
  }
}
