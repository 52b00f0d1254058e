// What a payer owes back if it has had an overpaid refund from a check that bounces.
import time { Date }
import ./money { Dollars, Money }
import ./problems { Problem }
import ./receipts { Receipt }
import ./records { Payment, Permit }

pub data OwedBack { permit: Text, payment: Text, payer: Text, amount: Money }

// What comes off each payment's overpaid refund, and the debts that are left after that.
pub data SetOff { taken_off: List<Money>, owed_back: List<OwedBack> }

pub spec fn owed_by(debts: [OwedBack], permit: Str, payer: Str) -> Dollars {
  debts.sum(debt => if debt.permit == permit and debt.payer == payer { debt.amount } else { 0 })
}

// Whether this is some of the debt for one of the permit's checks, and names its payer.
pub spec fn is_debt(debt: OwedBack, permit: Permit, day: Date) -> Bool {
  permit.payments.get(debt.payment) is some(check)
    and debt.payer == (check.payer else permit.developer)
    and 0 < debt.amount <= check.debt(day)
}

pub spec fn taken_from(receipts: [Receipt], taken_off: [Money], payer: Str) -> Dollars {
  range_list(0, min(receipts.size, taken_off.size))
    .sum(at => if receipts[at].payer == payer { taken_off[at] } else { 0 })
}

// Takes each payer's debts off what it has overpaid. The receipts are the permit's good payments,
// with the oldest first.
pub fn set_off(id: Str, permit: Permit, receipts: [Receipt], as_of: Date) -> SetOff fails Problem {
  claim if succeeds {
    result.taken_off.size == receipts.size
      and (every at, receipt in receipts {
        result.taken_off[at] <= min(receipt.credit, permit.debt_of(receipt.payer, as_of))
      })
      and every debt in result.owed_back { debt.permit == id and is_debt(debt, permit, as_of) }
  }

  // Every cent of a debt is listed or taken off, and only once.
  claim if succeeds {
    every payer: Text {
      owed_by(result.owed_back, id, payer) + taken_from(receipts, result.taken_off, payer)
        == permit.debt_of(payer, as_of)
    }
  }

  // A payer that still owes is left no overpayment to be refunded.
  claim if succeeds {
    every debt in result.owed_back, at, receipt in receipts {
      receipt.payer != debt.payer or result.taken_off[at] == receipt.credit
    }
  }

  debts = debts_of(id, permit, as_of)
  var owing = Map<Text, Money>()
  for at, debt in debts {
    invariant every payer: Text { (owing.get(payer) else 0) == owed_by(debts[..at], id, payer) }

    edit total = owing.get_or_insert(debt.payer, 0)
    total = add_debt(total, debt.amount, debt.payment)
  }

  var taken_off = List<Money>()
  for at, receipt in receipts {
    invariant taken_off.size == at
    invariant every payer: Text {
      (owing.get(payer) else 0) + taken_from(receipts, taken_off, payer)
        == permit.debt_of(payer, as_of)
    }

    invariant every payer: Text { (owing.get(payer) else 0) <= permit.debt_of(payer, as_of) }
    invariant every n, amount in taken_off {
      amount <= min(receipts[n].credit, permit.debt_of(receipts[n].payer, as_of))
        and (amount == receipts[n].credit or (owing.get(receipts[n].payer) else 0) == 0)
    }

    taken_off.push(take_up_to(edit owing, receipt.payer, receipt.credit))
  }

  // That paid off the oldest checks, so what's still owing is on the newest.
  spec left = owing
  var owed_back = List<OwedBack>()
  for at, debt in reverse debts {
    invariant every payer: Text {
      (owing.get(payer) else 0) + owed_by(owed_back, id, payer) == (left.get(payer) else 0)
        and (owing.get(payer) else 0) <= owed_by(debts[..at], id, payer)
    }

    invariant every each in owed_back {
      each.permit == id and is_debt(each, permit, as_of) and (left.get(each.payer) else 0) > 0
    }

    amount = take_up_to(edit owing, debt.payer, debt.amount)
    if amount > 0 { owed_back.push(OwedBack { ..debt, amount }) }
  }

  SetOff { taken_off, owed_back: owed_back.reversed() }
}

fn take_up_to(edit owing: Map<Text, Money>, payer: Str, most: Money) -> Money {
  edit left = owing.get(payer) else return 0
  amount = min(left, most)
  left -= amount
  amount
}

// Each bounced check's whole debt, with the oldest check first.
fn debts_of(id: Str, permit: Permit, as_of: Date) -> List<OwedBack> fails Problem {
  claim if succeeds {
    every debt in result { debt.permit == id and is_debt(debt, permit, as_of) }
  }

  claim if succeeds {
    every payer: Text { owed_by(result, id, payer) == permit.debt_of(payer, as_of) }
  }

  var debts = List<OwedBack>()
  for payment, check in permit.payments {
    amount = debt_for(payment, check, as_of)
    payer = check.payer else permit.developer
    if amount > 0 { debts.push(OwedBack { permit: id, payment, payer, amount }) }
  }

  debts.sorted_by(debt => (permit.payments[debt.payment].date, debt.payment[..]))
}

fn debt_for(id: Str, check: Payment, as_of: Date) -> Money fails Problem {
  claim if succeeds { result == check.debt(as_of) }

  if not check.has_bounced(as_of) { return 0 }
  var amount: Money = 0
  for paid in check.refunded {
    if paid.reason is :overpaid and paid.date <= as_of {
      amount = add_debt(amount, paid.principal, id)
    }
  }

  amount
}

fn add_debt(total: Money, amount: Money, payment: Str) -> Money fails Problem {
  Dollars(total).checked_add(amount)
    else fail Problem { place: "payment {payment}", reason: :too_large }
}
