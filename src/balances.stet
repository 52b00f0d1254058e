// Accounts for every cent of a payment, or of many, as spent, held or refunded.
import json { Json }
import time { Date }
import ./money { Dollars, Money }
import ./receipts { Receipt }

// `refunded` is what has been paid back, what is still owed, and what's taken off for its payer's
// debts. Interest is paid on top of it.
pub type Balance {
  pub readonly collected: Money,
  pub readonly spent: Money,
  pub readonly held: Money,
  pub readonly refunded: Money,
}
  claim @collected == @spent + @held + @refunded

pub Balance is Json

pub fn Balance.zero() -> Balance { Balance { collected: 0, spent: 0, held: 0, refunded: 0 } }

// The part of a payment that has to go back because its deadline has passed.
pub fn expired(receipt: Receipt, spent: Money, as_of: Date) -> Money {
  require spent <= receipt.spendable()

  if as_of > receipt.deadline { receipt.spendable() - spent } else { 0 }
}

pub fn Balance.of_payment(receipt: Receipt, spent: Money, as_of: Date) -> Balance {
  require spent <= receipt.spendable()
  claim result.collected == receipt.amount and result.spent == spent

  // Nothing is held past its deadline, and until then the district keeps all that pays for homes.
  claim if as_of > receipt.deadline { result.held == 0 }
  claim if as_of <= receipt.deadline {
    result.spent + result.held == receipt.shares.values().sum(share => share.kept)
  }

  held = receipt.spendable() - spent - expired(receipt, spent, as_of)
  Balance { collected: receipt.amount, spent, held, refunded: receipt.amount - spent - held }
}

// Returns none if the total is too large.
pub fn Balance.plus(self, other: Balance) -> Balance? {
  Balance {
    collected: try Dollars(@collected).checked_add(other.collected),
    spent: @spent + other.spent,
    held: @held + other.held,
    refunded: @refunded + other.refunded,
  }
}
