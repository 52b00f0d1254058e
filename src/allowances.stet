// Why an overpaid refund may still be paid once its money has gone toward homes, and which charges
// it then comes from.
import ./money { Money }
import ./shares { Part, total_for }

// How much more of a payment may go back as overpaid. `charges` is what the payment has paid toward
// homes while that was above 0, with the latest last.
pub data Allowance { left: Money = 0, charges: List<Part> = [] }

fn Allowance.note_charge(edit self, home: Str, amount: Money) {
  if @left > 0 { @charges.push(Part { home, amount }) }
}

pub fn Allowance.use_up(edit self, amount: Money) {
  @left -= min(amount, @left)
  if @left == 0 { @charges.clear() }
}

// A refund needs just one of these to cover it.
pub data Allowances {
  // The most that has been overpaid or promised, less the overpaid refunds since then.
  overpaid: Allowance = Allowance {},

  // The refunds of either kind that are still to come, and would be good with no bounce entered.
  // It's given before the payment pays for anything, so it has all of the charges.
  vouched: Allowance = Allowance {},
}

pub fn Allowances.note_charge(edit self, home: Str, amount: Money) {
  @overpaid.note_charge(home, amount)
  @vouched.note_charge(home, amount)
}

// Forgets this much of each home's latest charges, which the payment no longer pays.
pub fn Allowances.forget(edit self, take amounts: Map<Text, Money>) {
  cut_latest(edit @vouched.charges, copy amounts)
  cut_latest(edit @overpaid.charges, amounts)
}

// Takes each home's amount off its latest parts, as far as they go.
fn cut_latest(edit parts: List<Part>, take amounts: Map<Text, Money>) {
  claim parts.sum(part => part.amount)
    >= (old parts).sum(part => part.amount) - (old amounts).values().sum()
  claim every id: Text {
    total_for(parts, id) == max(0, total_for(old parts, id) - ((old amounts).get(id) else 0))
  }

  for at in reverse 0..parts.size {
    invariant parts.size == (old parts).size and parts[..at] == (old parts)[..at]
    invariant parts.sum(part => part.amount) - amounts.values().sum()
      == (old parts).sum(part => part.amount) - (old amounts).values().sum()
    invariant every id: Text {
      (amounts.get(id) else 0)
        == max(0, ((old amounts).get(id) else 0) - total_for((old parts)[at..], id))
    }

    invariant every id: Text {
      total_for(parts, id) - (amounts.get(id) else 0)
        == total_for(old parts, id) - ((old amounts).get(id) else 0)
    }

    edit left = amounts.get(parts[at].home) else continue
    cut = min(left, parts[at].amount)
    parts[at].amount -= cut
    left -= cut
  }

  parts.retain(part => part.amount > 0)
}
