// Replays a permit's plans and payments, in date order, to find its account on a given day. The
// account calls each home by the id that it has on that day from the start, so it never sees a
// renumbering.
import time { Date }
import ./accounts { Account, FeeChange, Plan, is_applied, terms_of }
import ./money { Dollars, Money }
import ./numbering { Numbering, PlannedHome, is_same_home, plan_problem }
import ./problems { Problem }
import ./receipts { Receipt, Terms }
import ./records { PaidRefund, Permit, Rules }

// The amount by which an amendment raised or lowered one home's fee.
pub data Adjustment { permit: Text, date: Date, home: Text, amount: Money }

pub data History {
  account: Account,
  numbering: Frozen<Numbering>,
  extra_charges: List<Adjustment> = [],
  reductions: List<Adjustment> = [],
}

// What each payment's overpaid refunds could come to on the day before the permit's latest bounce.
// They still may, even if the payment would never have been overpaid without that check. `vouched`
// is the total of each one's refunds that would be accepted if no bounce had been entered.
data Promised {
  bounce: Date? = none,
  amounts: Map<Text, Money> = Map(),
  vouched: Map<Text, Money> = Map(),
}

type Step = plan | payment(Text) | refund(Text, PaidRefund)
data Event { date: Date, step: Step }

// Whether a receipt has the payer, date, amount and homes that were recorded for its payment, and
// the deadline that the rules give it.
pub spec fn is_recorded(terms: Terms, permit: Permit, rules: Rules) -> Bool {
  payment = permit.payments.get(terms.id) else return false
  terms.payer == (payment.payer else permit.developer)
    and terms.collected == payment.date
    and terms.amount == payment.amount
    and are_same_homes(permit, terms.homes, payment.homes)
    and rules.is_deadline(terms.deadline, payment.date)
}

spec fn are_same_homes(permit: Permit, ours: List<Text>?, recorded: List<Text>?) -> Bool {
  named = recorded else return ours is none
  ours is some(ids)
    and ids.size == named.size
    and every at, id in ids { is_same_home(permit.plans, id, named[at]) }
}

pub spec fn is_collected(permit: Permit, payment: Str, day: Date) -> Bool {
  permit.payments.get(payment) is some(found) and found.date <= day and found.is_good(day)
}

pub spec fn paid_back(permit: Permit, payment: Str, day: Date) -> Dollars {
  found = permit.payments.get(payment) else return 0
  if found.is_good(day) { found.paid_back(day) } else { 0 }
}

spec fn Event.collects(self, payment: Str) -> Bool { @step is :payment(id) and id == payment }

spec fn Event.pays_back(self, payment: Str) -> Money {
  if @step is :refund(id, paid) and id == payment { paid.principal } else { 0 }
}

// On any one day the plan comes first, then the payments in the order of their ids, and then the
// refunds. A payment that has bounced is left out, along with its refunds.
fn timeline(permit: Permit, as_of: Date) -> List<Event> {
  claim every j in 0..result.size, i in 0..j { result[i].date <= result[j].date }
  claim every event in result {
    if event.step is :payment(id) { permit.payments.get(id)?.date == event.date }
  }

  claim every id: Text {
    result.any(event => event.collects(id)) == is_collected(permit, id, as_of)
  }

  claim every id: Text {
    result.sum(event => event.pays_back(id)) == paid_back(permit, id, as_of)
  }

  var events = permit.plans.map((date, _) => Event { date, step: :plan })
  var payments = permit.payments.entry_list()
  payments.retain(entry => not entry.value.has_bounced(as_of))
  payments.sort_by(entry => entry.key[..])
  for at, entry in payments {
    invariant every event in events { event.step is not :refund(_, _) }
    invariant every event in events {
      if event.step is :payment(id) { permit.payments.get(id)?.date == event.date }
    }

    invariant every done in payments[..at] {
      events.has(Event { date: done.value.date, step: :payment(done.key) })
    }

    events.push(Event { date: entry.value.date, step: :payment(entry.key) })
  }

  spec others = events
  for at, entry in payments {
    invariant others.is_prefix_of(events)
    invariant every event in events {
      if event.step is :payment(id) { permit.payments.get(id)?.date == event.date }
    }

    invariant every id: Text {
      paid_by(events, id, as_of)
        == payments[..at].sum(done => if done.key == id { done.value.paid_back(as_of) } else { 0 })
    }

    spec earlier = events
    for n, paid in entry.value.refunded {
      invariant others.is_prefix_of(events)
      invariant every event in events {
        if event.step is :payment(id) { permit.payments.get(id)?.date == event.date }
      }

      invariant every id: Text {
        paid_by(events, id, as_of)
          == paid_by(earlier, id, as_of)
            + if entry.key == id {
              entry.value.refunded[..n].sum(done => if done.date <= as_of {
                done.principal
              } else {
                0
              })
            } else {
              0
            }
      }

      events.push(Event { date: paid.date, step: :refund(entry.key, paid) })
    }
  }

  prove every id: Text {
    permit.payments.entry_list()
        .filter(entry => not entry.value.has_bounced(as_of))
        .sum(done => if done.key == id { done.value.paid_back(as_of) } else { 0 })
      == paid_back(permit, id, as_of)
  }

  prove every id: Text { paid_by(events, id, as_of) == paid_back(permit, id, as_of) }
  prove every id, payment in permit.payments {
    events.has(Event { date: payment.date, step: :payment(id) }) == payment.is_good(as_of)
  }

  so_far = events.filter(event => event.date <= as_of)
  prove every id: Text {
    so_far.sum(event => event.pays_back(id)) == paid_by(events, id, as_of)
  }

  prove every id: Text {
    so_far.any(event => event.collects(id)) == is_collected(permit, id, as_of)
  }

  so_far.sorted_by(event => event.date)
}

spec fn paid_by(events: [Event], payment: Str, day: Date) -> Dollars {
  events.sum(event => if event.date <= day { event.pays_back(payment) } else { 0 })
}

// Whether each payment so far has a receipt, which agrees with its record and with its paid
// refunds.
spec fn History.is_of(self, permit: Permit, rules: Rules, as_of: Date) -> Bool {
  @numbering.is_of(permit.plans)
    and (every payment: Text {
      @account.receipts.has(payment) == is_collected(permit, payment, as_of)
    })
    and every payment, receipt in @account.receipts {
      receipt.id == payment
        and is_recorded(receipt.terms(), permit, rules)
        and receipt.returned == paid_back(permit, payment, as_of)
    }
}

// The permit's zone has to be one of those in the rules.
pub fn replay(id: Str, permit: Permit, rules: Rules, as_of: Date) -> History fails Problem {
  claim if succeeds { result.is_of(permit, rules, as_of) }

  replay_with(id, permit, rules, as_of, Promised {}) catch problem {
    if problem.reason is not :refund_too_large or permit.bounces(as_of).is_empty() { fail problem }
    replay_promised(id, permit, rules, as_of)
  }
}

// Allows for refunds of money that was overpaid only because of a check that has bounced.
fn replay_promised(id: Str, permit: Permit, rules: Rules, as_of: Date) -> History fails Problem {
  claim if succeeds { result.is_of(permit, rules, as_of) }

  vouched = Promised { vouched: accepted_without_bounces(id, permit, rules, as_of) }
  {
    promised = promised_by(id, permit, rules, as_of, vouched)
    replay_with(id, permit, rules, as_of, promised)
  } catch problem {
    // What's vouched for stands even if the records were refused on the day before some bounce.
    replay_with(id, permit, rules, as_of, vouched) catch _ { fail problem }
  }
}

// What each payment's refunds come to, up to the first that would be refused if none of the
// permit's bounces had been entered.
fn accepted_without_bounces(id: Str, permit: Permit, rules: Rules, as_of: Date) -> Map<Text, Money>
    fails Problem {
  var unaware = copy permit
  for _, edit payment in unaware.payments { payment.bounced = none }
  receipts = replay_with(id, unaware, rules, as_of, Promised {}, is_trial: true).account.receipts
  Map.of(receipts.values(), receipt => (receipt.id, receipt.returned))
}

// Each bounce rewrites the permit's history, so this replays it as it stood on the day before each.
fn promised_by(
  id: Str,
  permit: Permit,
  rules: Rules,
  as_of: Date,
  take promised: Promised,
) -> Promised fails Problem {
  for bounce in permit.bounces(as_of) {
    eve = bounce.plus_days(-1) else continue  // No report is for an earlier day.
    receipts = replay_with(id, permit, rules, eve, promised).account.receipts
    promised.bounce = bounce
    promised.amounts = Map.of(
      receipts.values(),
      receipt => (receipt.id, receipt.overpaid_limit(rules.is_all_payers())),
    )
  }

  promised
}

// A trial doesn't stop at a refund that's refused, but leaves out that and its payment's later
// ones.
fn replay_with(
  id: Str,
  permit: Permit,
  rules: Rules,
  as_of: Date,
  promised: Promised,
  is_trial: Bool = false,
) -> History fails Problem {
  claim if succeeds and not is_trial { result.is_of(permit, rules, as_of) }

  zone = rules.zones.get(permit.zone) else panic("the permit's zone was validated")
  numbering = Frozen.of(Numbering.of(permit.plans))
  var history = History { account: Account.new(), numbering }, is_amendment = false
  var refused = Set<Text>()
  events = timeline(permit, as_of)
  for at, event in events {
    invariant every later in events[at..] {
      is_applied(history.account.receipts, history.account.homes, later.date)
    }

    invariant every payment: Text {
      (terms_of(history.account.receipts, payment) is not none)
        == events[..at].any(done => done.collects(payment))
    }

    invariant every payment: Text {
      if terms_of(history.account.receipts, payment) is some(terms) {
        terms.id == payment and is_recorded(terms, permit, rules)
      }
    }

    invariant is_trial or every payment: Text {
      (terms_of(history.account.receipts, payment)?.returned else 0)
        == events[..at].sum(done => done.pays_back(payment))
    }

    match event.step {
      :plan => {
        homes = permit.plans.get(event.date) else panic("the event came from this plan")
        plan = plan_for(homes, numbering, as_of)
        changes = history.account.amend(plan, zone.rates, event.date) catch unpriced {
          fail plan_problem(event.date, numbering.id_on(unpriced.home, event.date), unpriced.reason)
        }

        if is_amendment { history.note(id, event.date, changes) }
        is_amendment = true
      }
      :payment(payment) => {
        var receipt = receipt_for(permit, payment, rules, numbering, as_of)
        if promised.bounce is some(bounce) and promised.amounts.get(payment) is some(amount) {
          receipt.carry_over(amount, bounce)
        }

        if promised.vouched.get(payment) is some(amount) { receipt.vouch_for(amount) }
        history.account.collect(receipt)
      }
      :refund(payment, _) if is_trial and refused.has(payment) => {}
      :refund(payment, paid) => {
        home = paid.home.map(named => Text(numbering.id_on(named, as_of)))
        history.account.pay_back(
          payment,
          paid.reason,
          paid.principal,
          event.date,
          home,
          rules.is_all_payers(),
        ) catch reason {
          if not is_trial {
            fail Problem { place: "payment {payment}, refund of {paid.date}", reason }
          }

          refused.add(payment)
        }
      }
    }

    prove is_applied(history.account.receipts, history.account.homes, event.date)
    prove every later in events[at + 1..] { event.date <= later.date }
  }

  history
}

// Homes join the line in order of their first ids, so that no renumbering can move one.
fn plan_for(homes: Map<Text, PlannedHome>, numbering: Numbering, as_of: Date) -> Plan {
  ids = homes.keys().sorted_by(id => numbering.first_id(id))
  Map.of(ids, id => (Text(numbering.id_on(id, as_of)), homes[id].design()))
}

fn receipt_for(permit: Permit, id: Str, rules: Rules, numbering: Numbering, as_of: Date) -> Receipt
    fails Problem {
  proved require numbering.is_of(permit.plans)
  claim if succeeds {
    result.id == id
      and is_recorded(result.terms(), permit, rules)
      and result.returned == 0
      and result.refundable() == 0
      and result.shares.is_empty()
  }

  payment = permit.payments.get(id) else panic("the event came from this payment")
  deadline = rules.deadline(payment.date)
    else fail Problem { place: "payment {id}", reason: :deadline_too_far }
  payer = payment.payer else permit.developer
  homes = payment.homes.map(named => named.map(home => Text(numbering.id_on(home, as_of))))
  Receipt.new(id, payer, payment.date, deadline, payment.amount, homes)
}

fn History.note(edit self, permit: Str, date: Date, changes: [FeeChange]) {
  for change in changes {
    amount = (change.after - change.before).abs()
    edit list = if change.after > change.before { @extra_charges } else { @reductions }
    list.push(Adjustment { permit, date, home: change.home, amount })
  }
}
