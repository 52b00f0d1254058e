// One permit's account: the fee for each of its homes, and the payments that cover them.
import time { Date }
import ./credits { apply_credit, apply_credits, is_applied }
import ./fees { HomeFee }
import ./homes { Home, Line, are_waiting, fee_for, is_paid_up }
import ./homes { settled_for, unpaid_for, unpaid_homes }
import ./making_way { make_way }
import ./money { Money }
import ./problems { Reason }
import ./rates { Design, Rate }
import ./receipts { Ground, Receipt, Terms, credit_of, gone, kept, refundable, settled }
import ./receipts { settled_is_kept_or_gone, terms_of }
import ./shares { Part, total_for }

// All the homes on a permit, by their ids. Those that it adds join the line in this order.
pub type Plan = Map<Text, Design>

// Why a plan was refused.
pub data Unpriced { home: Text, reason: Reason }

// A change that a plan made to one home's fee.
pub data FeeChange { home: Text, before: Money, after: Money }

pub type Account {
  pub readonly homes: Map<Text, Home> = Map(),        // Those that were removed stay, with no fee.
  pub readonly receipts: Map<Text, Receipt> = Map(),  // By id, with the oldest first.
  waiting: Line = Line {},
}
  claim every id: Text { settled_for(@homes, id) == settled(@receipts, id) }

  // What's unpaid for a home is its fee, less what the payments settle.
  claim every id: Text {
    unpaid_for(@homes, id) == max(0, fee_for(@homes, id) - settled(@receipts, id))
  }

  claim every id: Text { kept(@receipts, id) <= fee_for(@homes, id) }
  claim are_waiting(@homes, @waiting)
  claim every _, receipt in @receipts { receipt.credit <= receipt.refundable() }

// Whether these are all the changes to the homes' fees.
spec fn are_changes(changes: [FeeChange], before: Map<Text, Home>, after: Map<Text, Home>) -> Bool {
  (every change in changes {
    change.before != change.after
      and change.before == fee_for(before, change.home)
      and change.after == fee_for(after, change.home)
  })
    and every id: Text {
      changes.count(change => change.home == id)
        == if fee_for(before, id) == fee_for(after, id) { 0 } else { 1 }
    }
}

spec fn is_planned(homes: Map<Text, Home>, id: Str) -> Bool {
  homes.get(id)?.fee.design is not none
}

pub fn Account.new() -> Account { Account {} }

// Replaces the permit's plan. Plans and payments have to be given in date order.
pub fn Account.amend(edit self, plan: Plan, rates: [Rate], day: Date) -> List<FeeChange> {
  claim if fails { identical(self, old self) }
  claim if succeeds {
    every id: Text { @homes.get(id)?.fee.design == plan.get(id) }
  }

  claim every id: Text { terms_of(@receipts, id) == terms_of(old @receipts, id) }

  // Each home's fee is amended by itself, at this day's rates, and each change is listed once.
  claim if succeeds {
    every id, home in @homes {
      was = (old @homes).get(id)?.fee else HomeFee.new()
      identical(was.amended(plan.get(id), rates, day), home.fee)
    }
  }

  claim if succeeds { are_changes(result, old @homes, @homes) }

  claim if succeeds { is_applied(@receipts, @homes, day) }

  // A plan frees just what the district has for a home beyond its new fee.
  claim if succeeds {
    every id: Text {
      kept(@receipts, id) >= min(kept(old @receipts, id), fee_for(@homes, id))
    }
  }

  // What was paid for a home counts until it's freed, or the home is removed.
  claim if succeeds {
    every id: Text {
      gone(@receipts, id) == if plan.has(id) { gone(old @receipts, id) } else { 0 }
    }
  }

  // What was overpaid may still be paid back, and so may what's overpaid now.
  claim if succeeds {
    every id: Text {
      refundable(@receipts, id) == max(refundable(old @receipts, id), credit_of(@receipts, id))
    }
  }

  // Whatever else the plan changes, a home with the same design keeps its fee and its rates.
  claim every id, home in old @homes {
    if succeeds and plan.get(id) == home.fee.design { identical(@homes.get(id)?.fee, home.fee) }
  }

  var homes = admitted(@homes, plan)
  changes = reassess(edit homes, plan, rates, day)
  free_excess(edit @receipts, homes, day)
  count_settled(edit homes, @receipts)

  proof settled_is_kept_or_gone(@receipts)
  spec reassessed = homes
  @homes = homes
  @waiting = unpaid_homes(@homes)
  apply_credits(edit @receipts, edit @homes, edit @waiting, day)
  prove every id: Text { fee_for(reassessed, id) == fee_for(@homes, id) }
  proof settled_is_kept_or_gone(@receipts)

  changes
}

pub fn Account.collect(edit self, take receipt: Receipt) {
  require not @receipts.has(receipt.id)
  proved require receipt.shares.is_empty()
  proved require is_applied(@receipts, @homes, receipt.collected)
  spec terms = (old receipt).terms()
  spec carried_over = old receipt.refundable()

  claim every id: Text {
    terms_of(@receipts, id) == if id == terms.id { terms } else { terms_of(old @receipts, id) }
  }

  claim every id: Text { identical(@homes.get(id)?.fee, (old @homes).get(id)?.fee) }

  // None of it is overpaid until every home that it may pay for is paid for.
  claim @receipts.get(terms.id)?.credit == 0 or is_paid_up(@homes, terms.homes)
  claim is_applied(@receipts, @homes, terms.collected)

  // Making way leaves no other payment overpaid, and no home owing more.
  claim every id: Text {
    id == terms.id or credit_of(@receipts, id) == credit_of(old @receipts, id)
  }

  claim every id: Text { unpaid_for(@homes, id) <= unpaid_for(old @homes, id) }

  claim every id: Text {
    refundable(@receipts, id)
      == if id == terms.id {
        max(carried_over, credit_of(@receipts, id))
      } else {
        refundable(old @receipts, id)
      }
  }

  proof settled_is_kept_or_gone(@receipts)
  apply_credit(edit receipt, edit @homes, edit @waiting)
  make_way(edit receipt, edit @receipts, edit @homes, edit @waiting)
  receipt.note_overpaid()
  id = copy receipt.id
  @receipts[id] = receipt
  prove every home: Text { gone(@receipts, home) == gone(old @receipts, home) }
  proof settled_is_kept_or_gone(@receipts)
}

// `is_all_payers` says that unspent fees go to the payer, as overpayments do.
pub fn Account.pay_back(
  edit self,
  payment: Str,
  ground: Ground,
  amount: Money,
  day: Date,
  home: Text? = none,
  is_all_payers: Bool = false,
) fails Reason {
  // No fee changes, and nor does what's unpaid, unless money that paid for homes goes back
  // overpaid.
  claim every id: Text { identical(@homes.get(id)?.fee, (old @homes).get(id)?.fee) }
  claim if fails or ground is :unspent or amount <= credit_of(old @receipts, payment) {
    identical(@homes, old @homes)
  }

  claim every id: Text {
    succeeds and id == payment or terms_of(@receipts, id) == terms_of(old @receipts, id)
  }

  claim if succeeds {
    terms_of(old @receipts, payment) is some(was)
      and terms_of(@receipts, payment) == Terms { ..was, returned: was.returned + amount }
  }

  // What was overpaid can go back once, unless some of the payment has gone back unspent.
  claim if succeeds {
    every id: Text {
      refundable(@receipts, id) == max(
        0,
        refundable(old @receipts, id)
          - if id == payment and ground is :overpaid { amount } else { 0 },
      )
    }
  }

  claim if ground is :overpaid and (old @receipts).get(payment) is some(was) {
    if amount <= was.credit or amount <= was.refundable() and not was.has_returned_unspent() {
      succeeds
    }
  }

  claim if ground is :overpaid and (old @receipts).get(payment) is some(was) {
    if was.is_vouched_for(amount) { succeeds } else { fails or amount <= was.refundable() }
  }

  // Charges that are unpaid again are covered by any other overpaid money that's still in time.
  claim if succeeds and ground is :overpaid and amount > credit_of(old @receipts, payment) {
    is_applied(@receipts, @homes, day)
  }

  claim if is_applied(old @receipts, old @homes, day) { is_applied(@receipts, @homes, day) }

  edit receipt = @receipts.get(payment) else fail :refund_too_early
  if ground is :unspent {
    receipt.pay_back_unspent(amount, day, home)
    return
  }

  unpaid = receipt.pay_back_overpaid(amount, day, is_all_payers)
  if unpaid.is_empty() { return }
  charge_again(edit @homes, unpaid)
  @waiting = unpaid_homes(@homes)
  proof settled_is_kept_or_gone(@receipts)
  apply_credits(edit @receipts, edit @homes, edit @waiting, day)
  proof settled_is_kept_or_gone(@receipts)
}

// How much of each home's fee each payment settles. Where more than a fee has been paid, the oldest
// payments are the ones that count.
pub fn Account.pays_for(self) -> List<List<Part>> {
  claim result.size == @receipts.size
  claim every i, parts in result, part in parts { @receipts.values()[i].shares.has(part.home) }
  claim every id: Text {
    result.sum(parts => total_for(parts, id)) == fee_for(@homes, id) - unpaid_for(@homes, id)
  }

  var caps = Map<Text, Money>(), found = List<List<Part>>()
  for id, home in @homes {
    if home.settled > home.fee.total { caps[id] = home.fee.total }
  }

  spec all = @receipts.values()
  for _, receipt in @receipts {
    invariant every id: Text {
      so_far = all[..found.size].sum(each => each.settles(id))
      shown = found.sum(parts => total_for(parts, id))
      if settled_for(@homes, id) > fee_for(@homes, id) {
        shown == min(so_far, fee_for(@homes, id))
          and caps.get(id) is some(left)
          and left == fee_for(@homes, id) - shown
      } else {
        shown == so_far and not caps.has(id)
      }
    }

    found.push(receipt.pays_for(edit caps))
  }

  found
}

fn charge_again(edit homes: Map<Text, Home>, parts: [Part]) {
  claim every id: Text { identical(homes.get(id)?.fee, (old homes).get(id)?.fee) }
  claim every id: Text {
    settled_for(homes, id) == settled_for(old homes, id) - total_for(parts, id)
  }

  for part in parts {
    edit home = homes.get(part.home) else panic("a home is never dropped from its account")
    home.settled -= part.amount
  }
}

fn count_settled(edit homes: Map<Text, Home>, receipts: Map<Text, Receipt>) {
  claim every id: Text { identical(homes.get(id)?.fee, (old homes).get(id)?.fee) }
  claim every id: Text { settled_for(homes, id) == settled(receipts, id) }

  for _, edit home in homes { home.settled = 0 }
  spec all = receipts.values()
  spec var seen = 0
  for _, receipt in receipts {
    invariant seen == all.size - _rest.size() and 0 <= seen <= all.size
    invariant every id: Text {
      settled_for(homes, id) == all[..seen].sum(each => each.settles(id))
    }

    prove identical(receipt, all[seen])
    for id, share in receipt.shares {
      invariant every other: Text {
        earlier = all[..seen].sum(each => each.settles(other))
        settled_for(homes, other)
          == earlier + if _rest.has(other) { 0 } else { receipt.settles(other) }
      }

      edit home = homes.get(id) else panic("a home is never dropped from its account")
      home.settled += share.settles
    }

    spec seen += 1
  }
}

// Adds the plan's new homes after the others. A home that was removed and is put back is a new one.
fn admitted(earlier: Map<Text, Home>, plan: Plan) -> Map<Text, Home> {
  claim every id: Text { result.has(id) == (earlier.has(id) or plan.has(id)) }
  claim every id, home in result { identical(home.fee, earlier.get(id)?.fee else HomeFee.new()) }

  var homes = copy earlier
  homes.retain((id, home) => home.fee.design is not none or not plan.has(id))
  spec staying = homes
  ids = plan.keys()
  prove every id: Text {
    staying.has(id)
      == (earlier.get(id) is some(was) and (was.fee.design is not none or not plan.has(id)))
  }

  for at, id in ids {
    invariant every other: Text {
      homes.has(other) == (staying.has(other) or ids[..at].has(other))
    }

    if not homes.has(id) { homes[id] = Home { fee: HomeFee.new() } }
  }

  homes
}

fn reassess(edit homes: Map<Text, Home>, plan: Plan, rates: [Rate], day: Date) -> List<FeeChange> {
  claim every id, home in old homes {
    if succeeds and plan.get(id) == home.fee.design { identical(homes.get(id), home) }
  }

  claim every id: Text { homes.has(id) == (old homes).has(id) }
  claim if succeeds {
    every id, home in homes {
      (old homes).get(id) is some(was)
        and home.fee.design == plan.get(id)
        and identical(was.fee.amended(plan.get(id), rates, day), home.fee)
    }
  }

  claim if succeeds { are_changes(result, old homes, homes) }

  var changes = List<FeeChange>()
  for id, edit home in homes {
    before = home.fee.total
    home.fee.amend(plan.get(id), rates, day) catch reason { fail Unpriced { home: id, reason } }

    after = home.fee.total
    if after != before { changes.push(FeeChange { home: id, before, after }) }
  }

  changes
}

// Turns what the district has beyond each home's fee back into credit. The oldest payments keep
// their homes.
fn free_excess(edit receipts: Map<Text, Receipt>, homes: Map<Text, Home>, day: Date) {
  claim every id: Text { terms_of(receipts, id) == terms_of(old receipts, id) }
  claim every id: Text { refundable(receipts, id) == refundable(old receipts, id) }
  claim every id: Text {
    kept(receipts, id) == min(kept(old receipts, id), fee_for(homes, id))
  }

  claim every id: Text {
    gone(receipts, id) == if is_planned(homes, id) { gone(old receipts, id) } else { 0 }
  }

  var fees = Map<Text, Money>()
  for id, home in homes {
    invariant every other: Text {
      fees.has(other) == (not _rest.has(other) and is_planned(homes, other))
        and (fees.get(other) else 0) == if _rest.has(other) { 0 } else { fee_for(homes, other) }
    }

    if home.fee.design is not none { fees[id] = home.fee.total }
  }

  spec all = (old receipts).values()
  spec var seen = 0
  for _, edit receipt in receipts {
    invariant seen == all.size - _rest.size() and 0 <= seen <= all.size
    invariant every id: Text { fees.has(id) == is_planned(homes, id) }
    invariant every id: Text {
      (fees.get(id) else 0)
        == max(0, fee_for(homes, id) - all[..seen].sum(each => each.kept_for(id)))
    }

    invariant every id: Text {
      kept(old receipts, id) - kept(receipts, id)
        == max(0, all[..seen].sum(each => each.kept_for(id)) - fee_for(homes, id))
    }

    invariant every id: Text {
      gone(old receipts, id) - gone(receipts, id)
        == if is_planned(homes, id) { 0 } else { all[..seen].sum(each => each.gone_for(id)) }
    }

    prove identical(receipt, all[seen])
    receipt.keep_within(edit fees, day)
    spec seen += 1
  }
}
