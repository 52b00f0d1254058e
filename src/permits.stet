// Replays a permit's plans and payments, in date order, to find its account on a given day. The
// account calls each home by the id that it has on that day from the start, so it never sees a
// renumbering.
import time { Date }
import ./accounts { Account, FeeChange, Plan }
import ./credits { is_applied }
import ./money { Dollars, Money }
import ./numbering { Numbering, PlannedHome, is_same_home, plan_problem }
import ./problems { Problem }
import ./receipts { Receipt, Terms, terms_of }
import ./records { PaidRefund, Permit, Rules }

// The amount by which an amendment raised or lowered one home's fee.
pub data Adjustment { permit: Text, date: Date, home: Text, amount: Money }

pub data History {
  account: Account,
  numbering: Frozen<Numbering>,
  is_permitted: Bool = false,  // Once it is, each plan is an amendment.
  extra_charges: List<Adjustment> = [],
  reductions: List<Adjustment> = [],
}

// An amount for each of a permit's payments, by id.
pub type ByPayment = Map<Text, Money>

// What each payment's overpaid refunds could come to on the day before a bounce. They still may,
// even if the payment would never have been overpaid without that check.
pub data CarriedOver { bounce: Date, amounts: ByPayment }

type Step = plan | payment(Text) | refund(Text, PaidRefund)
data Event { date: Date, step: Step }

// Whether a receipt has the payer, date, amount and homes that were recorded for its payment, and
// the deadline that the rules give it.
pub spec fn is_recorded(terms: Terms, permit: Permit, rules: Rules) -> Bool {
  payment = permit.payments.get(terms.id) else return false
  terms.payer == (payment.payer else permit.developer)
    and terms.collected == payment.date
    and terms.amount == payment.amount
    and are_same_homes(permit, terms.homes, payment.homes)
    and rules.is_deadline(terms.deadline, payment.date)
}

spec fn are_same_homes(permit: Permit, ours: List<Text>?, recorded: List<Text>?) -> Bool {
  named = recorded else return ours is none
  ours is some(ids)
    and ids.size == named.size
    and every at, id in ids { is_same_home(permit.plans, id, named[at]) }
}

pub spec fn is_collected(permit: Permit, payment: Str, day: Date) -> Bool {
  permit.payments.get(payment) is some(found) and found.date <= day and found.is_good(day)
}

pub spec fn paid_back(permit: Permit, payment: Str, day: Date) -> Dollars {
  found = permit.payments.get(payment) else return 0
  if found.is_good(day) { found.paid_back(day) } else { 0 }
}

spec fn Event.collects(self, payment: Str) -> Bool { @step is :payment(id) and id == payment }

spec fn Event.pays_back(self, payment: Str) -> Money {
  if @step is :refund(id, paid) and id == payment { paid.principal } else { 0 }
}

// On any one day the plan comes first, then the payments in the order of their ids, and then the
// refunds. A payment that has bounced is left out, along with its refunds.
fn timeline(permit: Permit, as_of: Date) -> List<Event> {
  claim every j in 0..result.size, i in 0..j { result[i].date <= result[j].date }
  claim every event in result {
    if event.step is :payment(id) { permit.payments.get(id)?.date == event.date }
  }

  claim every id: Text {
    result.any(event => event.collects(id)) == is_collected(permit, id, as_of)
  }

  claim every id: Text {
    result.sum(event => event.pays_back(id)) == paid_back(permit, id, as_of)
  }

  var events = permit.plans.map((date, _) => Event { date, step: :plan })
  var payments = permit.payments.entry_list()
  payments.retain(entry => not entry.value.has_bounced(as_of))
  payments.sort_by(entry => entry.key[..])
  for at, entry in payments {
    invariant every event in events { event.step is not :refund(_, _) }
    invariant every event in events {
      if event.step is :payment(id) { permit.payments.get(id)?.date == event.date }
    }

    invariant every done in payments[..at] {
      events.has(Event { date: done.value.date, step: :payment(done.key) })
    }

    events.push(Event { date: entry.value.date, step: :payment(entry.key) })
  }

  spec others = events
  for at, entry in payments {
    invariant others.is_prefix_of(events)
    invariant every event in events {
      if event.step is :payment(id) { permit.payments.get(id)?.date == event.date }
    }

    invariant every id: Text {
      paid_by(events, id, as_of)
        == payments[..at].sum(done => if done.key == id { done.value.paid_back(as_of) } else { 0 })
    }

    spec earlier = events
    for n, paid in entry.value.refunded {
      invariant others.is_prefix_of(events)
      invariant every event in events {
        if event.step is :payment(id) { permit.payments.get(id)?.date == event.date }
      }

      invariant every id: Text {
        paid_by(events, id, as_of)
          == paid_by(earlier, id, as_of)
            + if entry.key == id {
              entry.value.refunded[..n].sum(done => if done.date <= as_of {
                done.principal
              } else {
                0
              })
            } else {
              0
            }
      }

      events.push(Event { date: paid.date, step: :refund(entry.key, paid) })
    }
  }

  prove every id: Text {
    permit.payments.entry_list()
        .filter(entry => not entry.value.has_bounced(as_of))
        .sum(done => if done.key == id { done.value.paid_back(as_of) } else { 0 })
      == paid_back(permit, id, as_of)
  }

  prove every id: Text { paid_by(events, id, as_of) == paid_back(permit, id, as_of) }
  prove every id, payment in permit.payments {
    events.has(Event { date: payment.date, step: :payment(id) }) == payment.is_good(as_of)
  }

  so_far = events.filter(event => event.date <= as_of)
  prove every id: Text {
    so_far.sum(event => event.pays_back(id)) == paid_by(events, id, as_of)
  }

  prove every id: Text {
    so_far.any(event => event.collects(id)) == is_collected(permit, id, as_of)
  }

  so_far.sorted_by(event => event.date)
}

spec fn paid_by(events: [Event], payment: Str, day: Date) -> Dollars {
  events.sum(event => if event.date <= day { event.pays_back(payment) } else { 0 })
}

// Whether each payment so far has a receipt, which agrees with its record and with its paid
// refunds.
pub spec fn History.is_of(self, permit: Permit, rules: Rules, as_of: Date) -> Bool {
  @numbering.is_of(permit.plans)
    and (every payment: Text {
      @account.receipts.has(payment) == is_collected(permit, payment, as_of)
    })
    and every payment, receipt in @account.receipts {
      receipt.id == payment
        and is_recorded(receipt.terms(), permit, rules)
        and receipt.returned == paid_back(permit, payment, as_of)
    }
}

// Stops at the first record that's refused. `vouched` is what each payment's refunds may come to
// with no other grounds. The permit's zone has to be one of those in the rules.
pub fn replay(
  id: Str,
  permit: Permit,
  rules: Rules,
  as_of: Date,
  vouched: ByPayment = Map(),
  carried_over: CarriedOver? = none,
) -> History fails Problem {
  claim if succeeds { result.is_of(permit, rules, as_of) }

  var history = History.new(permit)
  events = timeline(permit, as_of)
  for at, event in events {
    invariant history.numbering.is_of(permit.plans)
    invariant every later in events[at..] {
      is_applied(history.account.receipts, history.account.homes, later.date)
    }

    invariant every payment: Text {
      (terms_of(history.account.receipts, payment) is not none)
        == events[..at].any(done => done.collects(payment))
    }

    invariant every payment: Text {
      if terms_of(history.account.receipts, payment) is some(terms) {
        terms.id == payment and is_recorded(terms, permit, rules)
      }
    }

    invariant every payment: Text {
      (terms_of(history.account.receipts, payment)?.returned else 0)
        == events[..at].sum(done => done.pays_back(payment))
    }

    match event.step {
      :plan => history.amend(id, permit, rules, event.date, as_of)
      :payment(payment) => {
        var receipt = receipt_for(permit, payment, rules, history.numbering, as_of)
        if vouched.get(payment) is some(amount) { receipt.vouch_for(amount) }
        if carried_over is some(carried) and carried.amounts.get(payment) is some(amount) {
          receipt.carry_over(amount, carried.bounce)
        }

        history.account.collect(receipt)
      }
      :refund(payment, paid) => history.pay_back(payment, paid, rules, event.date, as_of)
    }

    prove is_applied(history.account.receipts, history.account.homes, event.date)
    prove every later in events[at + 1..] { event.date <= later.date }
  }

  history
}

// What each payment's refunds come to, up to the first that's refused. The other payments' refunds
// are judged without that one and those that follow it.
pub fn accepted_refunds(id: Str, permit: Permit, rules: Rules, as_of: Date) -> ByPayment
    fails Problem {
  var history = History.new(permit), refused = Set<Text>()
  events = timeline(permit, as_of)
  for at, event in events {
    invariant history.numbering.is_of(permit.plans)
    invariant every later in events[at..] {
      is_applied(history.account.receipts, history.account.homes, later.date)
    }

    match event.step {
      :plan => history.amend(id, permit, rules, event.date, as_of)
      :payment(payment) => {
        history.account.collect(receipt_for(permit, payment, rules, history.numbering, as_of))
      }
      :refund(payment, _) if refused.has(payment) => {}
      :refund(payment, paid) => history.pay_back(payment, paid, rules, event.date, as_of) catch _ {
        refused.add(payment)
      }
    }

    prove is_applied(history.account.receipts, history.account.homes, event.date)
    prove every later in events[at + 1..] { event.date <= later.date }
  }

  Map.of(history.account.receipts.values(), receipt => (receipt.id, receipt.returned))
}

fn History.new(permit: Permit) -> History fails Problem {
  History { account: Account.new(), numbering: Frozen.of(Numbering.of(permit.plans)) }
}

fn History.amend(edit self, id: Str, permit: Permit, rules: Rules, date: Date, as_of: Date)
    fails Problem {
  zone = rules.zones.get(permit.zone) else panic("the permit's zone was validated")
  homes = permit.plans.get(date) else panic("the event came from this plan")
  changes = @account.amend(plan_for(homes, @numbering, as_of), zone.rates, date) catch unpriced {
    fail plan_problem(date, @numbering.id_on(unpriced.home, date), unpriced.reason)
  }

  if @is_permitted { @note(id, date, changes) }
  @is_permitted = true
}

fn History.pay_back(
  edit self,
  payment: Str,
  paid: PaidRefund,
  rules: Rules,
  date: Date,
  as_of: Date,
) fails Problem {
  PaidRefund { reason: ground, principal, .. } = paid
  home = paid.home.map(named => Text(@numbering.id_on(named, as_of)))
  @account.pay_back(payment, ground, principal, date, home, rules.is_all_payers()) catch reason {
    fail Problem { place: "payment {payment}, refund of {date}", reason }
  }
}

// Homes join the line in order of their first ids, so that no renumbering can move one.
fn plan_for(homes: Map<Text, PlannedHome>, numbering: Numbering, as_of: Date) -> Plan {
  ids = homes.keys().sorted_by(id => numbering.first_id(id))
  Map.of(ids, id => (Text(numbering.id_on(id, as_of)), homes[id].design()))
}

fn receipt_for(permit: Permit, id: Str, rules: Rules, numbering: Numbering, as_of: Date) -> Receipt
    fails Problem {
  proved require numbering.is_of(permit.plans)
  claim if succeeds {
    result.id == id
      and is_recorded(result.terms(), permit, rules)
      and result.returned == 0
      and result.refundable() == 0
      and result.shares.is_empty()
  }

  payment = permit.payments.get(id) else panic("the event came from this payment")
  deadline = rules.deadline(payment.date)
    else fail Problem { place: "payment {id}", reason: :deadline_too_far }
  payer = payment.payer else permit.developer
  homes = payment.homes.map(named => named.map(home => Text(numbering.id_on(home, as_of))))
  Receipt.new(id, payer, payment.date, deadline, payment.amount, homes)
}

fn History.note(edit self, permit: Str, date: Date, changes: [FeeChange]) {
  for change in changes {
    amount = (change.after - change.before).abs()
    edit list = if change.after > change.before { @extra_charges } else { @reductions }
    list.push(Adjustment { permit, date, home: change.home, amount })
  }
}
