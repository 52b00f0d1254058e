// Replays a permit's plans and payments, in date order, to find its account on a given day.
import time { Date }
import ./accounts { Account, FeeChange }
import ./money { Money }
import ./problems { Problem }
import ./receipts { Receipt }
import ./records { PaidRefund, Permit, Rules }

// The amount by which an amendment raised or lowered one home's fee.
pub data Adjustment { permit: Text, date: Date, home: Text, amount: Money }

pub data History {
  account: Account,
  extra_charges: List<Adjustment> = [],
  reductions: List<Adjustment> = [],
}

type Step = plan | payment(Text) | refund(Text, PaidRefund)
data Event { date: Date, step: Step }

// On any one day the plan comes first, then the payments in the order of their ids, and then the
// refunds.
fn timeline(permit: Permit, as_of: Date) -> List<Event> {
  var events = permit.plans.map((date, _) => Event { date, step: :plan })
  payments = permit.payments.entry_list().sorted_by(entry => entry.key[..])
  for entry in payments {
    events.push(Event { date: entry.value.date, step: :payment(entry.key) })
  }

  for entry in payments {
    for paid in entry.value.refunded {
      events.push(Event { date: paid.date, step: :refund(entry.key, paid) })
    }
  }

  events.filter(event => event.date <= as_of).sorted_by(event => event.date)
}

// The permit's zone has to be one of those in the rules.
pub fn replay(id: Str, permit: Permit, rules: Rules, as_of: Date) -> History fails Problem {
  zone = rules.zones.get(permit.zone) else panic("the permit's zone was validated")
  var history = History { account: Account.new() }, is_amendment = false
  for event in timeline(permit, as_of) {
    match event.step {
      :plan => {
        plan = permit.plans.get(event.date) else panic("the event came from this plan")
        changes = history.account.amend(plan, zone.rates, event.date)
        if is_amendment { history.note(id, event.date, changes) }
        is_amendment = true
      }
      :payment(payment) => history.account.collect(receipt_for(permit, payment, rules))
      :refund(payment, paid) => {
        history.account.pay_back(payment, paid.reason, paid.principal, paid.date) catch reason {
          fail Problem { place: "payment {payment}, refund of {paid.date}", reason }
        }
      }
    }
  }

  history
}

fn receipt_for(permit: Permit, id: Str, rules: Rules) -> Receipt fails Problem {
  payment = permit.payments.get(id) else panic("the event came from this payment")
  deadline = rules.deadline(payment.date)
    else fail Problem { place: "payment {id}", reason: :deadline_too_far }
  Receipt.new(id, payment.payer else permit.developer, payment.date, deadline, payment.amount)
}

fn History.note(edit self, permit: Str, date: Date, changes: [FeeChange]) {
  for change in changes {
    amount = (change.after - change.before).abs()
    edit list = if change.after > change.before { @extra_charges } else { @reductions }
    list.push(Adjustment { permit, date, home: change.home, amount })
  }
}
