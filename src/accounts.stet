// One permit's account: the fee for each of its homes, and the payments that cover them.
import time { Date }
import ./fees { HomeFee }
import ./money { Money }
import ./problems { Problem, Reason }
import ./rates { Design, Rate }
import ./receipts { Ground, Receipt }

// All the homes on a permit, by their ids.
pub type Plan = Map<Text, Design>

pub data Home { fee: HomeFee, unpaid: Money }

// A change that a plan made to one home's fee.
pub data FeeChange { home: Text, before: Money, after: Money }

pub type Account {
  pub readonly homes: Map<Text, Home> = Map(),  // Those that were removed stay, with no fee.
  pub readonly receipts: Map<Text, Receipt> = Map(),  // By id, with the oldest first.
  waiting: Deque<Text> = Deque(),  // The homes with unpaid fees, in the order they're paid for.
}

pub fn Account.new() -> Account { Account {} }

// Replaces the permit's plan. Plans and payments have to be given in date order.
pub fn Account.amend(edit self, plan: Plan, rates: [Rate], day: Date) -> List<FeeChange> {
  // Whatever else the plan changes, a home with the same design keeps its fee and its rates.
  claim every id, home in old @homes {
    if succeeds and plan.get(id) == home.fee.design { identical(@homes.get(id)?.fee, home.fee) }
  }

  admit(edit @homes, plan)
  changes = reassess(edit @homes, plan, rates, day)

  var limits = Map<Text, Money>()
  @waiting = Deque()
  for id, home in @homes {
    limits[id] = home.fee.total
    if home.unpaid > 0 { @waiting.push_back(id) }
  }

  for _, edit receipt in @receipts {
    receipt.keep_within(edit limits)

    // Money that's past its deadline would go straight back, and leave the new home unpaid for.
    if day <= receipt.deadline { apply_credit(edit receipt, edit @homes, edit @waiting) }
  }

  changes
}

pub fn Account.collect(edit self, take receipt: Receipt) {
  require not @receipts.has(receipt.id)

  apply_credit(edit receipt, edit @homes, edit @waiting)
  id = copy receipt.id
  @receipts[id] = receipt
}

pub fn Account.pay_back(edit self, payment: Str, ground: Ground, amount: Money, day: Date)
    fails Reason {
  edit receipt = @receipts.get(payment) else fail :refund_too_early
  receipt.pay_back(ground, amount, day)
}

// Adds the plan's new homes after the others. A home that was removed and is put back is a new one.
fn admit(edit homes: Map<Text, Home>, plan: Plan) {
  homes.retain((id, home) => home.fee.design is not none or not plan.has(id))
  for id in plan.keys().sorted() {
    if not homes.has(id) { homes[id] = Home { fee: HomeFee.new(), unpaid: 0 } }
  }
}

fn reassess(edit homes: Map<Text, Home>, plan: Plan, rates: [Rate], day: Date) -> List<FeeChange> {
  claim every id, home in old homes {
    if succeeds and plan.get(id) == home.fee.design { identical(homes.get(id), home) }
  }

  var changes = List<FeeChange>()
  for id, edit home in homes {
    before = home.fee.total
    home.fee.amend(plan.get(id), rates, day) catch reason {
      fail Problem { place: "plan of {day}, home {id}", reason }
    }

    after = home.fee.total
    if after == before { continue }

    // A reduction cancels what's unpaid before it frees any money.
    home.unpaid = max(0, home.unpaid + (after - before))
    changes.push(FeeChange { home: id, before, after })
  }

  changes
}

fn apply_credit(edit receipt: Receipt, edit homes: Map<Text, Home>, edit waiting: Deque<Text>) {
  claim every id: Text { identical(homes.get(id)?.fee, (old homes).get(id)?.fee) }

  while receipt.credit > 0 {
    id = waiting.pop_front() else return
    edit home = homes.get(id) else panic("a home is never dropped from its account")
    receipt.pay_for(id, edit home.unpaid)
    if home.unpaid > 0 { waiting.push_front(id) }
  }
}
