// Unmarked money that makes way for a marked payment when that arrives.
import time { Date }
import ./credits { apply_credit, is_applied }
import ./homes { Arrival, Home, Line, are_waiting, is_newer, is_paid_down, is_paid_up, settled_for }
import ./money { Dollars, Money }
import ./receipts { Receipt, credit_of, gone, refundable, settled, terms_of }

// The overpaid money that may move to any home.
spec fn loose(receipts: Map<Text, Receipt>, day: Date) -> Int {
  receipts.values().sum(receipt => if receipt.may_move(day) { receipt.credit.units } else { 0 })
}

spec fn may_move(receipts: Map<Text, Receipt>, id: Str, day: Date) -> Bool {
  receipts.get(id) is some(receipt) and receipt.may_move(day)
}

// Moves the unmarked money that pays for a new payment's homes on to the other homes, so that the
// payment can take its place.
pub fn make_way(
  edit marked: Receipt,
  edit receipts: Map<Text, Receipt>,
  edit homes: Map<Text, Home>,
  edit waiting: Line,
) {
  spec day = old marked.collected
  proved require are_waiting(homes, waiting) and is_applied(receipts, homes, marked.collected)
  claim are_waiting(homes, waiting)
  claim marked.terms() == (old marked).terms()
  claim every id: Text { marked.gone_for(id) == (old marked).gone_for(id) }
  claim every id: Text { gone(receipts, id) == gone(old receipts, id) }
  claim marked.credit <= old marked.credit and marked.refundable() == old marked.refundable()
  claim every id: Text { terms_of(receipts, id) == terms_of(old receipts, id) }
  claim every id: Text { refundable(receipts, id) == refundable(old receipts, id) }
  claim every id: Text { credit_of(receipts, id) == credit_of(old receipts, id) }
  claim every id: Text { identical(homes.get(id)?.fee, (old homes).get(id)?.fee) }
  claim every id: Text { is_paid_down(homes, old homes, id) }
  claim every id: Text {
    settled(receipts, id) + marked.settles(id) - settled_for(homes, id)
      == settled(old receipts, id) + (old marked).settles(id) - settled_for(old homes, id)
  }

  most = Dollars.units(Int(min(i128(marked.credit.units), waiting.cents)))
  if most == 0 { return }
  prove not is_paid_up(homes, none)
  prove every _, receipt in receipts { not receipt.may_move(day) or receipt.credit == 0 }
  prove loose(receipts, day) == 0
  freed = displace(edit marked, edit receipts, edit homes, most)
  for at, (_, payment) in freed {
    invariant are_waiting(homes, waiting) and loose(receipts, day) <= waiting.cents
    invariant every id: Text { terms_of(receipts, id) == terms_of(old receipts, id) }
    invariant every id: Text { refundable(receipts, id) == refundable(old receipts, id) }
    invariant every id: Text {
      may_move(old receipts, id, day) or credit_of(receipts, id) == credit_of(old receipts, id)
    }

    invariant every id: Text {
      waiting.cents == 0
        or credit_of(receipts, id) == credit_of(old receipts, id)
        or freed[at..].any(each => each.1 == id)
    }

    invariant every id: Text { identical(homes.get(id)?.fee, (old homes).get(id)?.fee) }
    invariant every id: Text { is_paid_down(homes, old homes, id) }
    invariant every id: Text {
      settled(receipts, id) + marked.settles(id) - settled_for(homes, id)
        == settled(old receipts, id) + (old marked).settles(id) - settled_for(old homes, id)
    }

    edit receipt = receipts.get(payment) else panic("a payment is never dropped from its account")
    prove receipt.may_move(day)
    apply_credit(edit receipt, edit homes, edit waiting)
    prove receipt.credit == 0 or waiting.cents == 0
  }

  prove if waiting.cents == 0 {
    every _, receipt in receipts { not receipt.may_move(day) or receipt.credit == 0 }
  }
}

// Puts up to this much of a marked payment in place of the unmarked money that pays for its homes.
// Returns the payments that it freed, with the oldest first.
fn displace(
  edit marked: Receipt,
  edit receipts: Map<Text, Receipt>,
  edit homes: Map<Text, Home>,
  most: Money,
) -> List<Arrival> {
  spec day = old marked.collected
  proved require most <= marked.credit
  claim marked.terms() == (old marked).terms()
  claim every id: Text { marked.gone_for(id) == (old marked).gone_for(id) }
  claim every id: Text { gone(receipts, id) == gone(old receipts, id) }
  claim marked.credit <= old marked.credit and marked.refundable() == old marked.refundable()
  claim every id: Text { terms_of(receipts, id) == terms_of(old receipts, id) }
  claim every id: Text { refundable(receipts, id) == refundable(old receipts, id) }
  claim loose(receipts, day) <= loose(old receipts, day) + most.units
  claim every each in result { may_move(old receipts, each.1, day) }
  claim every id: Text {
    credit_of(receipts, id) == credit_of(old receipts, id) or result.any(each => each.1 == id)
  }

  claim every id: Text { identical(homes.get(id)?.fee, (old homes).get(id)?.fee) }
  claim every id: Text { settled_for(homes, id) == settled_for(old homes, id) }
  claim homes.values().sum(home => home.unpaid().units)
    == (old homes).values().sum(home => home.unpaid().units)
  claim every id: Text {
    settled(receipts, id) + marked.settles(id)
      == settled(old receipts, id) + (old marked).settles(id)
  }

  named = copy marked.homes else return []
  var left: Money = most, freed = List<Arrival>()
  for id in named {
    invariant left <= marked.credit and marked.terms() == (old marked).terms()
    invariant loose(receipts, day) + left.units == loose(old receipts, day) + most.units
    invariant every other: Text { terms_of(receipts, other) == terms_of(old receipts, other) }
    invariant every other: Text { gone(receipts, other) == gone(old receipts, other) }
    invariant every other: Text {
      refundable(receipts, other) == refundable(old receipts, other)
    }

    invariant every each in freed { may_move(old receipts, each.1, day) }
    invariant every other: Text {
      credit_of(receipts, other) == credit_of(old receipts, other)
        or freed.any(each => each.1 == other)
    }

    invariant every other: Text {
      settled(receipts, other) + marked.settles(other)
        == settled(old receipts, other) + (old marked).settles(other)
    }

    edit home = homes.get(id) else continue
    while left > 0 {
      invariant left <= marked.credit and marked.terms() == (old marked).terms()
      invariant loose(receipts, day) + left.units == loose(old receipts, day) + most.units
      invariant every other: Text { terms_of(receipts, other) == terms_of(old receipts, other) }
      invariant every other: Text { gone(receipts, other) == gone(old receipts, other) }
      invariant every other: Text {
        refundable(receipts, other) == refundable(old receipts, other)
      }

      invariant every each in freed { may_move(old receipts, each.1, day) }
      invariant every other: Text {
        credit_of(receipts, other) == credit_of(old receipts, other)
          or freed.any(each => each.1 == other)
      }

      invariant every other: Text {
        settled(receipts, other) + marked.settles(other)
          == settled(old receipts, other) + (old marked).settles(other)
      }

      newest = copy home.unmarked.peek() else break
      edit receipt =
        receipts.get(newest.1) else panic("a payment is never dropped from its account")
      amount = receipt.give_up(id, left, marked.collected)

      // What was given up is all that's missing, until the marked payment takes its place.
      prove every other: Text {
        settled(receipts, other) + marked.settles(other) + (if other == id { amount } else { 0 })
          == settled(old receipts, other) + (old marked).settles(other)
      }

      if amount == 0 {
        home.unmarked.pop(is_newer)
        continue
      }

      left -= amount
      _ = marked.pay_for(id, amount)
      freed.push(newest)
    }
  }

  freed.sorted()
}
