// Puts the money that pays for no home toward a permit's unpaid fees.
import time { Date }
import ./homes { Home, Line, are_waiting, is_newer, is_paid_down, is_paid_up }
import ./homes { settled_for, unpaid_for }
import ./receipts { Receipt, credit_of, gone, refundable, settled, terms_of }

// Whether no home is left owing while money that may pay for it, and is in time, pays for nothing.
pub spec fn is_applied(receipts: Map<Text, Receipt>, homes: Map<Text, Home>, day: Date) -> Bool {
  every _, receipt in receipts {
    receipt.credit == 0 or receipt.deadline < day or is_paid_up(homes, receipt.homes)
  }
}

// Covers what's unpaid with overpaid money: the marked first, and then the unmarked.
pub fn apply_credits(
  edit receipts: Map<Text, Receipt>,
  edit homes: Map<Text, Home>,
  edit waiting: Line,
  day: Date,
) {
  proved require are_waiting(homes, waiting)
  claim are_waiting(homes, waiting)
  claim is_applied(receipts, homes, day)
  claim every id: Text { gone(receipts, id) == gone(old receipts, id) }
  claim every id: Text { is_paid_down(homes, old homes, id) }
  claim every id: Text { terms_of(receipts, id) == terms_of(old receipts, id) }
  claim every id: Text { identical(homes.get(id)?.fee, (old homes).get(id)?.fee) }
  claim every id: Text {
    settled(receipts, id) - settled_for(homes, id)
      == settled(old receipts, id) - settled_for(old homes, id)
  }

  claim every id: Text {
    credit_of(receipts, id) <= credit_of(old receipts, id)
      and refundable(receipts, id) == max(refundable(old receipts, id), credit_of(receipts, id))
  }

  // Money that's past its deadline would go straight back, and leave the new home unpaid for.
  for _, edit receipt in receipts {
    invariant every id: Text { credit_of(receipts, id) <= credit_of(old receipts, id) }
    invariant every id: Text { gone(receipts, id) == gone(old receipts, id) }
    invariant every id, done in receipts {
      _rest.has(id)
        or done.homes is none
        or done.credit == 0
        or done.deadline < day
        or is_paid_up(homes, done.homes)
    }

    invariant every id: Text {
      settled(receipts, id) - settled_for(homes, id)
        == settled(old receipts, id) - settled_for(old homes, id)
    }

    if receipt.is_marked() and day <= receipt.deadline {
      apply_credit(edit receipt, edit homes, edit waiting)
    }
  }

  for _, edit receipt in receipts {
    invariant every id: Text {
      refundable(receipts, id) == max(
        refundable(old receipts, id),
        if _rest.has(id) { 0 } else { credit_of(receipts, id) },
      )
    }

    invariant every id: Text { credit_of(receipts, id) <= credit_of(old receipts, id) }
    invariant every id: Text { gone(receipts, id) == gone(old receipts, id) }
    invariant every id, done in receipts {
      _rest.has(id) and done.homes is none
        or done.credit == 0
        or done.deadline < day
        or is_paid_up(homes, done.homes)
    }

    invariant every id: Text {
      settled(receipts, id) - settled_for(homes, id)
        == settled(old receipts, id) - settled_for(old homes, id)
    }

    if not receipt.is_marked() and day <= receipt.deadline {
      apply_credit(edit receipt, edit homes, edit waiting)
    }

    receipt.note_overpaid()
  }
}

pub fn apply_credit(edit receipt: Receipt, edit homes: Map<Text, Home>, edit waiting: Line) {
  proved require are_waiting(homes, waiting)
  claim are_waiting(homes, waiting)
  claim receipt.credit == 0 or is_paid_up(homes, receipt.homes)
  claim every id: Text { is_paid_down(homes, old homes, id) }
  claim waiting.cents - receipt.credit.units == old waiting.cents - (old receipt.credit).units
  claim receipt.terms() == (old receipt).terms()
  claim every id: Text { receipt.gone_for(id) == (old receipt).gone_for(id) }
  claim receipt.credit <= old receipt.credit and receipt.refundable() == old receipt.refundable()
  claim every id: Text { identical(homes.get(id)?.fee, (old homes).get(id)?.fee) }
  claim every id: Text {
    receipt.settles(id) - settled_for(homes, id)
      == (old receipt).settles(id) - settled_for(old homes, id)
  }

  credit = receipt.credit
  if credit == 0 { return }
  if receipt.homes is some(named) {
    ids = copy named
    for at, id in ids {
      invariant receipt.credit == 0 or every done in ids[..at] { unpaid_for(homes, done) == 0 }

      edit home = homes.get(id) else continue  // A later plan adds it.
      home.settled += receipt.pay_for(id, home.unpaid())
    }
  } else {
    while receipt.credit > 0 {
      id = waiting.homes.pop_front() else break
      edit home = homes.get(id) else panic("a home is never dropped from its account")
      home.settled += receipt.pay_for(id, home.unpaid())
      home.unmarked.push((receipt.collected, receipt.id), is_newer)
      if home.unpaid() > 0 { waiting.homes.push_front(id) }
    }
  }

  waiting.cents -= (credit - receipt.credit).units
}
