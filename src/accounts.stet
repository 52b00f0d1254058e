// One permit's account: the fee for each of its homes, and the payments that cover them.
import time { Date }
import ./fees { HomeFee }
import ./money { Dollars, Money }
import ./problems { Reason }
import ./rates { Design, Rate }
import ./receipts { Ground, Receipt, Terms, is_allowed }
import ./shares { Part, total_for }

// All the homes on a permit, by their ids. Those that it adds join the line in this order.
pub type Plan = Map<Text, Design>

// Why a plan was refused.
pub data Unpriced { home: Text, reason: Reason }

// A payment's date and id, by which the oldest comes first.
pub type Arrival = (Date, Text)

// `settled` is what the payments have paid toward the home. It's more than the fee if that has been
// lowered since some went back unspent, and the rest counts if the fee rises again. `unmarked` has
// each unmarked payment that pays for the home, and may have some that no longer do.
pub data Home { fee: HomeFee, settled: Money = 0, unmarked: Heap<Arrival> = Heap() }

pub fn Home.unpaid(self) -> Money { max(0, @fee.total - @settled) }

fn is_newer(one: Arrival, other: Arrival) -> Bool { one > other }

// The homes with unpaid fees, in the order that unmarked money pays for them, and the cents that
// they have unpaid. A home that marked money has paid for stays until its turn.
data Line { homes: Deque<Text> = Deque(), cents: i128 = 0 }

// A change that a plan made to one home's fee.
pub data FeeChange { home: Text, before: Money, after: Money }

pub type Account {
  pub readonly homes: Map<Text, Home> = Map(),        // Those that were removed stay, with no fee.
  pub readonly receipts: Map<Text, Receipt> = Map(),  // By id, with the oldest first.
  waiting: Line = Line {},
}
  claim every id: Text { settled_for(@homes, id) == settled(@receipts, id) }

  // What's unpaid for a home is its fee, less what the payments settle.
  claim every id: Text {
    unpaid_for(@homes, id) == max(0, fee_for(@homes, id) - settled(@receipts, id))
  }

  claim every id: Text { kept(@receipts, id) <= fee_for(@homes, id) }
  claim are_waiting(@homes, @waiting)
  claim every _, receipt in @receipts { receipt.credit <= receipt.refundable() }

// Whether nothing is unpaid for the homes that are named, or for any home if none are.
pub spec fn is_paid_up(homes: Map<Text, Home>, named: List<Text>?) -> Bool {
  every id, home in homes { home.unpaid() == 0 or not is_allowed(id, named) }
}

// Whether no home is left owing while money that may pay for it, and is in time, pays for nothing.
pub spec fn is_applied(receipts: Map<Text, Receipt>, homes: Map<Text, Home>, day: Date) -> Bool {
  every _, receipt in receipts {
    receipt.credit == 0 or receipt.deadline < day or is_paid_up(homes, receipt.homes)
  }
}

spec fn are_waiting(homes: Map<Text, Home>, waiting: Line) -> Bool {
  waiting.cents == homes.values().sum(home => home.unpaid().units)
    and every id, home in homes { home.unpaid() == 0 or waiting.homes.items().has(id) }
}

// Whether these are all the changes to the homes' fees.
spec fn are_changes(changes: [FeeChange], before: Map<Text, Home>, after: Map<Text, Home>) -> Bool {
  (every change in changes {
    change.before != change.after
      and change.before == fee_for(before, change.home)
      and change.after == fee_for(after, change.home)
  })
    and every id: Text {
      changes.count(change => change.home == id)
        == if fee_for(before, id) == fee_for(after, id) { 0 } else { 1 }
    }
}

pub spec fn fee_for(homes: Map<Text, Home>, id: Str) -> Money { homes.get(id)?.fee.total else 0 }
pub spec fn settled_for(homes: Map<Text, Home>, id: Str) -> Money { homes.get(id)?.settled else 0 }

pub spec fn unpaid_for(homes: Map<Text, Home>, id: Str) -> Money {
  if homes.get(id) is some(home) { home.unpaid() } else { 0 }
}

// Whether all that's newly settled for a home has come off what it had unpaid.
spec fn is_paid_down(homes: Map<Text, Home>, before: Map<Text, Home>, id: Str) -> Bool {
  paid = settled_for(homes, id) - settled_for(before, id)
  paid >= 0 and unpaid_for(homes, id) == unpaid_for(before, id) - paid
}

pub spec fn settled(receipts: Map<Text, Receipt>, home: Str) -> Dollars {
  receipts.values().sum(receipt => receipt.settles(home))
}

// What the district still has of the money that was paid for a home, or has spent.
spec fn kept(receipts: Map<Text, Receipt>, home: Str) -> Dollars {
  receipts.values().sum(receipt => receipt.kept_for(home))
}

// What has gone back unspent, and still settles a home's fee.
spec fn gone(receipts: Map<Text, Receipt>, home: Str) -> Dollars {
  receipts.values().sum(receipt => receipt.gone_for(home))
}

proof fn settled_is_kept_or_gone(receipts: Map<Text, Receipt>) {
  claim every id: Text {
    settled(receipts, id) == kept(receipts, id) + gone(receipts, id) and gone(receipts, id) >= 0
  }
}

spec fn is_planned(homes: Map<Text, Home>, id: Str) -> Bool {
  homes.get(id)?.fee.design is not none
}

pub spec fn terms_of(receipts: Map<Text, Receipt>, id: Str) -> Terms? {
  if receipts.get(id) is some(receipt) { receipt.terms() } else { none }
}

spec fn refundable(receipts: Map<Text, Receipt>, id: Str) -> Money {
  receipts.get(id)?.refundable() else 0
}

spec fn credit_of(receipts: Map<Text, Receipt>, id: Str) -> Money {
  receipts.get(id)?.credit else 0
}

pub fn Account.new() -> Account { Account {} }

// Replaces the permit's plan. Plans and payments have to be given in date order.
pub fn Account.amend(edit self, plan: Plan, rates: [Rate], day: Date) -> List<FeeChange> {
  claim if fails { identical(self, old self) }
  claim if succeeds {
    every id: Text { @homes.get(id)?.fee.design == plan.get(id) }
  }

  claim every id: Text { terms_of(@receipts, id) == terms_of(old @receipts, id) }

  // Each home's fee is amended by itself, at this day's rates, and each change is listed once.
  claim if succeeds {
    every id, home in @homes {
      was = (old @homes).get(id)?.fee else HomeFee.new()
      identical(was.amended(plan.get(id), rates, day), home.fee)
    }
  }

  claim if succeeds { are_changes(result, old @homes, @homes) }

  claim if succeeds { is_applied(@receipts, @homes, day) }

  // A plan frees just what the district has for a home beyond its new fee.
  claim if succeeds {
    every id: Text {
      kept(@receipts, id) >= min(kept(old @receipts, id), fee_for(@homes, id))
    }
  }

  // What was paid for a home counts until it's freed, or the home is removed.
  claim if succeeds {
    every id: Text {
      gone(@receipts, id) == if plan.has(id) { gone(old @receipts, id) } else { 0 }
    }
  }

  // What was overpaid may still be paid back, and so may what's overpaid now.
  claim if succeeds {
    every id: Text {
      refundable(@receipts, id) == max(refundable(old @receipts, id), credit_of(@receipts, id))
    }
  }

  // Whatever else the plan changes, a home with the same design keeps its fee and its rates.
  claim every id, home in old @homes {
    if succeeds and plan.get(id) == home.fee.design { identical(@homes.get(id)?.fee, home.fee) }
  }

  var homes = admitted(@homes, plan)
  changes = reassess(edit homes, plan, rates, day)
  free_excess(edit @receipts, homes, day)
  count_settled(edit homes, @receipts)

  proof settled_is_kept_or_gone(@receipts)
  spec reassessed = homes
  @homes = homes
  @waiting = unpaid_homes(@homes)
  apply_credits(edit @receipts, edit @homes, edit @waiting, day)
  prove every id: Text { fee_for(reassessed, id) == fee_for(@homes, id) }
  proof settled_is_kept_or_gone(@receipts)

  changes
}

pub fn Account.collect(edit self, take receipt: Receipt) {
  require not @receipts.has(receipt.id)
  proved require receipt.shares.is_empty()
  proved require is_applied(@receipts, @homes, receipt.collected)
  spec terms = (old receipt).terms()
  spec carried_over = old receipt.refundable()

  claim every id: Text {
    terms_of(@receipts, id) == if id == terms.id { terms } else { terms_of(old @receipts, id) }
  }

  claim every id: Text { identical(@homes.get(id)?.fee, (old @homes).get(id)?.fee) }

  // None of it is overpaid until every home that it may pay for is paid for.
  claim @receipts.get(terms.id)?.credit == 0 or is_paid_up(@homes, terms.homes)
  claim is_applied(@receipts, @homes, terms.collected)

  // Making way leaves no other payment overpaid, and no home owing more.
  claim every id: Text {
    id == terms.id or credit_of(@receipts, id) == credit_of(old @receipts, id)
  }

  claim every id: Text { unpaid_for(@homes, id) <= unpaid_for(old @homes, id) }

  claim every id: Text {
    refundable(@receipts, id)
      == if id == terms.id {
        max(carried_over, credit_of(@receipts, id))
      } else {
        refundable(old @receipts, id)
      }
  }

  proof settled_is_kept_or_gone(@receipts)
  apply_credit(edit receipt, edit @homes, edit @waiting)
  make_way(edit receipt, edit @receipts, edit @homes, edit @waiting)
  receipt.note_overpaid()
  id = copy receipt.id
  @receipts[id] = receipt
  prove every home: Text { gone(@receipts, home) == gone(old @receipts, home) }
  proof settled_is_kept_or_gone(@receipts)
}

// `is_all_payers` says that unspent fees go to the payer, as overpayments do.
pub fn Account.pay_back(
  edit self,
  payment: Str,
  ground: Ground,
  amount: Money,
  day: Date,
  home: Text? = none,
  is_all_payers: Bool = false,
) fails Reason {
  // No fee changes, and nor does what's unpaid, unless money that paid for homes goes back
  // overpaid.
  claim every id: Text { identical(@homes.get(id)?.fee, (old @homes).get(id)?.fee) }
  claim if fails or ground is :unspent or amount <= credit_of(old @receipts, payment) {
    identical(@homes, old @homes)
  }

  claim every id: Text {
    succeeds and id == payment or terms_of(@receipts, id) == terms_of(old @receipts, id)
  }

  claim if succeeds {
    terms_of(old @receipts, payment) is some(was)
      and terms_of(@receipts, payment) == Terms { ..was, returned: was.returned + amount }
  }

  // What was overpaid can go back once, unless some of the payment has gone back unspent.
  claim if succeeds {
    every id: Text {
      refundable(@receipts, id) == max(
        0,
        refundable(old @receipts, id)
          - if id == payment and ground is :overpaid { amount } else { 0 },
      )
    }
  }

  claim if ground is :overpaid and (old @receipts).get(payment) is some(was) {
    if amount <= was.credit or amount <= was.refundable() and not was.has_returned_unspent() {
      succeeds
    }
  }

  claim if ground is :overpaid and (old @receipts).get(payment) is some(was) {
    if was.is_vouched_for(amount) { succeeds } else { fails or amount <= was.refundable() }
  }

  // Charges that are unpaid again are covered by any other overpaid money that's still in time.
  claim if succeeds and ground is :overpaid and amount > credit_of(old @receipts, payment) {
    is_applied(@receipts, @homes, day)
  }

  claim if is_applied(old @receipts, old @homes, day) { is_applied(@receipts, @homes, day) }

  edit receipt = @receipts.get(payment) else fail :refund_too_early
  if ground is :unspent {
    receipt.pay_back_unspent(amount, day, home)
    return
  }

  unpaid = receipt.pay_back_overpaid(amount, day, is_all_payers)
  if unpaid.is_empty() { return }
  charge_again(edit @homes, unpaid)
  @waiting = unpaid_homes(@homes)
  proof settled_is_kept_or_gone(@receipts)
  apply_credits(edit @receipts, edit @homes, edit @waiting, day)
  proof settled_is_kept_or_gone(@receipts)
}

// How much of each home's fee each payment settles. Where more than a fee has been paid, the oldest
// payments are the ones that count.
pub fn Account.pays_for(self) -> List<List<Part>> {
  claim result.size == @receipts.size
  claim every i, parts in result, part in parts { @receipts.values()[i].shares.has(part.home) }
  claim every id: Text {
    result.sum(parts => total_for(parts, id)) == fee_for(@homes, id) - unpaid_for(@homes, id)
  }

  var caps = Map<Text, Money>(), found = List<List<Part>>()
  for id, home in @homes {
    if home.settled > home.fee.total { caps[id] = home.fee.total }
  }

  spec all = @receipts.values()
  for _, receipt in @receipts {
    invariant found.size == all.size - _rest.size()
    invariant every i, parts in found, part in parts { all[i].shares.has(part.home) }
    invariant every id: Text {
      so_far = all[..found.size].sum(each => each.settles(id))
      shown = found.sum(parts => total_for(parts, id))
      if settled_for(@homes, id) > fee_for(@homes, id) {
        shown == min(so_far, fee_for(@homes, id))
          and caps.get(id) is some(left)
          and left == fee_for(@homes, id) - shown
      } else {
        shown == so_far and not caps.has(id)
      }
    }

    prove identical(receipt, all[found.size])
    found.push(receipt.pays_for(edit caps))
  }

  found
}

fn charge_again(edit homes: Map<Text, Home>, parts: [Part]) {
  claim every id: Text { identical(homes.get(id)?.fee, (old homes).get(id)?.fee) }
  claim every id: Text {
    settled_for(homes, id) == settled_for(old homes, id) - total_for(parts, id)
  }

  for part in parts {
    edit home = homes.get(part.home) else panic("a home is never dropped from its account")
    home.settled -= part.amount
  }
}

fn count_settled(edit homes: Map<Text, Home>, receipts: Map<Text, Receipt>) {
  claim every id: Text { identical(homes.get(id)?.fee, (old homes).get(id)?.fee) }
  claim every id: Text { settled_for(homes, id) == settled(receipts, id) }

  for _, edit home in homes { home.settled = 0 }
  spec all = receipts.values()
  spec var seen = 0
  for _, receipt in receipts {
    invariant seen == all.size - _rest.size() and 0 <= seen <= all.size
    invariant every id: Text {
      settled_for(homes, id) == all[..seen].sum(each => each.settles(id))
    }

    prove identical(receipt, all[seen])
    for id, share in receipt.shares {
      invariant every other: Text {
        earlier = all[..seen].sum(each => each.settles(other))
        settled_for(homes, other)
          == earlier + if _rest.has(other) { 0 } else { receipt.settles(other) }
      }

      edit home = homes.get(id) else panic("a home is never dropped from its account")
      home.settled += share.settles
    }

    spec seen += 1
  }
}

fn unpaid_homes(homes: Map<Text, Home>) -> Line {
  claim are_waiting(homes, result)

  var waiting = Line {}
  for id, home in homes {
    if home.unpaid() > 0 { waiting.homes.push_back(id) }
    waiting.cents += home.unpaid().units
  }

  waiting
}

// Adds the plan's new homes after the others. A home that was removed and is put back is a new one.
fn admitted(earlier: Map<Text, Home>, plan: Plan) -> Map<Text, Home> {
  claim every id: Text { result.has(id) == (earlier.has(id) or plan.has(id)) }
  claim every id, home in result { identical(home.fee, earlier.get(id)?.fee else HomeFee.new()) }

  var homes = copy earlier
  homes.retain((id, home) => home.fee.design is not none or not plan.has(id))
  spec staying = homes
  ids = plan.keys()
  prove every id: Text {
    staying.has(id)
      == (earlier.get(id) is some(was) and (was.fee.design is not none or not plan.has(id)))
  }

  for at, id in ids {
    invariant every other: Text {
      homes.has(other) == (staying.has(other) or ids[..at].has(other))
    }

    if not homes.has(id) { homes[id] = Home { fee: HomeFee.new() } }
  }

  homes
}

fn reassess(edit homes: Map<Text, Home>, plan: Plan, rates: [Rate], day: Date) -> List<FeeChange> {
  claim every id, home in old homes {
    if succeeds and plan.get(id) == home.fee.design { identical(homes.get(id), home) }
  }

  claim every id: Text { homes.has(id) == (old homes).has(id) }
  claim if succeeds {
    every id, home in homes {
      (old homes).get(id) is some(was)
        and home.fee.design == plan.get(id)
        and identical(was.fee.amended(plan.get(id), rates, day), home.fee)
    }
  }

  claim if succeeds { are_changes(result, old homes, homes) }

  var changes = List<FeeChange>()
  for id, edit home in homes {
    before = home.fee.total
    home.fee.amend(plan.get(id), rates, day) catch reason { fail Unpriced { home: id, reason } }

    after = home.fee.total
    if after != before { changes.push(FeeChange { home: id, before, after }) }
  }

  changes
}

// Turns what the district has beyond each home's fee back into credit. The oldest payments keep
// their homes.
fn free_excess(edit receipts: Map<Text, Receipt>, homes: Map<Text, Home>, day: Date) {
  claim every id: Text { terms_of(receipts, id) == terms_of(old receipts, id) }
  claim every id: Text { refundable(receipts, id) == refundable(old receipts, id) }
  claim every id: Text {
    kept(receipts, id) == min(kept(old receipts, id), fee_for(homes, id))
  }

  claim every id: Text {
    gone(receipts, id) == if is_planned(homes, id) { gone(old receipts, id) } else { 0 }
  }

  var fees = Map<Text, Money>()
  for id, home in homes {
    invariant every other: Text {
      fees.has(other) == (not _rest.has(other) and is_planned(homes, other))
        and (fees.get(other) else 0) == if _rest.has(other) { 0 } else { fee_for(homes, other) }
    }

    if home.fee.design is not none { fees[id] = home.fee.total }
  }

  spec all = (old receipts).values()
  spec var seen = 0
  for _, edit receipt in receipts {
    invariant seen == all.size - _rest.size() and 0 <= seen <= all.size
    invariant every id: Text { fees.has(id) == is_planned(homes, id) }
    invariant every id: Text {
      (fees.get(id) else 0)
        == max(0, fee_for(homes, id) - all[..seen].sum(each => each.kept_for(id)))
    }

    invariant every id: Text {
      kept(old receipts, id) - kept(receipts, id)
        == max(0, all[..seen].sum(each => each.kept_for(id)) - fee_for(homes, id))
    }

    invariant every id: Text {
      gone(old receipts, id) - gone(receipts, id)
        == if is_planned(homes, id) { 0 } else { all[..seen].sum(each => each.gone_for(id)) }
    }

    prove identical(receipt, all[seen])
    receipt.keep_within(edit fees, day)
    spec seen += 1
  }
}

// Covers what's unpaid with overpaid money: the marked first, and then the unmarked.
fn apply_credits(
  edit receipts: Map<Text, Receipt>,
  edit homes: Map<Text, Home>,
  edit waiting: Line,
  day: Date,
) {
  proved require are_waiting(homes, waiting)
  claim are_waiting(homes, waiting)
  claim is_applied(receipts, homes, day)
  claim every id: Text { gone(receipts, id) == gone(old receipts, id) }
  claim every id: Text { is_paid_down(homes, old homes, id) }
  claim every id: Text { terms_of(receipts, id) == terms_of(old receipts, id) }
  claim every id: Text { identical(homes.get(id)?.fee, (old homes).get(id)?.fee) }
  claim every id: Text {
    settled(receipts, id) - settled_for(homes, id)
      == settled(old receipts, id) - settled_for(old homes, id)
  }

  claim every id: Text {
    credit_of(receipts, id) <= credit_of(old receipts, id)
      and refundable(receipts, id) == max(refundable(old receipts, id), credit_of(receipts, id))
  }

  // Money that's past its deadline would go straight back, and leave the new home unpaid for.
  for _, edit receipt in receipts {
    invariant every id: Text { credit_of(receipts, id) <= credit_of(old receipts, id) }
    invariant every id: Text { gone(receipts, id) == gone(old receipts, id) }
    invariant every id, done in receipts {
      _rest.has(id)
        or done.homes is none
        or done.credit == 0
        or done.deadline < day
        or is_paid_up(homes, done.homes)
    }

    invariant every id: Text {
      settled(receipts, id) - settled_for(homes, id)
        == settled(old receipts, id) - settled_for(old homes, id)
    }

    if receipt.is_marked() and day <= receipt.deadline {
      apply_credit(edit receipt, edit homes, edit waiting)
    }
  }

  for _, edit receipt in receipts {
    invariant every id: Text {
      refundable(receipts, id) == max(
        refundable(old receipts, id),
        if _rest.has(id) { 0 } else { credit_of(receipts, id) },
      )
    }

    invariant every id: Text { credit_of(receipts, id) <= credit_of(old receipts, id) }
    invariant every id: Text { gone(receipts, id) == gone(old receipts, id) }
    invariant every id, done in receipts {
      _rest.has(id) and done.homes is none
        or done.credit == 0
        or done.deadline < day
        or is_paid_up(homes, done.homes)
    }

    invariant every id: Text {
      settled(receipts, id) - settled_for(homes, id)
        == settled(old receipts, id) - settled_for(old homes, id)
    }

    if not receipt.is_marked() and day <= receipt.deadline {
      apply_credit(edit receipt, edit homes, edit waiting)
    }

    receipt.note_overpaid()
  }
}

fn apply_credit(edit receipt: Receipt, edit homes: Map<Text, Home>, edit waiting: Line) {
  proved require are_waiting(homes, waiting)
  claim are_waiting(homes, waiting)
  claim receipt.credit == 0 or is_paid_up(homes, receipt.homes)
  claim every id: Text { is_paid_down(homes, old homes, id) }
  claim waiting.cents - receipt.credit.units == old waiting.cents - (old receipt.credit).units
  claim receipt.terms() == (old receipt).terms()
  claim every id: Text { receipt.gone_for(id) == (old receipt).gone_for(id) }
  claim receipt.credit <= old receipt.credit and receipt.refundable() == old receipt.refundable()
  claim every id: Text { identical(homes.get(id)?.fee, (old homes).get(id)?.fee) }
  claim every id: Text {
    receipt.settles(id) - settled_for(homes, id)
      == (old receipt).settles(id) - settled_for(old homes, id)
  }

  credit = receipt.credit
  if credit == 0 { return }
  if receipt.homes is some(named) {
    ids = copy named
    for at, id in ids {
      invariant receipt.credit == 0 or every done in ids[..at] { unpaid_for(homes, done) == 0 }

      edit home = homes.get(id) else continue  // A later plan adds it.
      home.settled += receipt.pay_for(id, home.unpaid())
    }
  } else {
    while receipt.credit > 0 {
      id = waiting.homes.pop_front() else break
      edit home = homes.get(id) else panic("a home is never dropped from its account")
      home.settled += receipt.pay_for(id, home.unpaid())
      home.unmarked.push((receipt.collected, receipt.id), is_newer)
      if home.unpaid() > 0 { waiting.homes.push_front(id) }
    }
  }

  waiting.cents -= (credit - receipt.credit).units
}

// The overpaid money that may move to any home.
spec fn loose(receipts: Map<Text, Receipt>, day: Date) -> Int {
  receipts.values().sum(receipt => if receipt.may_move(day) { receipt.credit.units } else { 0 })
}

spec fn may_move(receipts: Map<Text, Receipt>, id: Str, day: Date) -> Bool {
  receipts.get(id) is some(receipt) and receipt.may_move(day)
}

// Moves the unmarked money that pays for a new payment's homes on to the other homes, so that the
// payment can take its place.
fn make_way(
  edit marked: Receipt,
  edit receipts: Map<Text, Receipt>,
  edit homes: Map<Text, Home>,
  edit waiting: Line,
) {
  spec day = old marked.collected
  proved require are_waiting(homes, waiting) and is_applied(receipts, homes, marked.collected)
  claim are_waiting(homes, waiting)
  claim marked.terms() == (old marked).terms()
  claim every id: Text { marked.gone_for(id) == (old marked).gone_for(id) }
  claim every id: Text { gone(receipts, id) == gone(old receipts, id) }
  claim marked.credit <= old marked.credit and marked.refundable() == old marked.refundable()
  claim every id: Text { terms_of(receipts, id) == terms_of(old receipts, id) }
  claim every id: Text { refundable(receipts, id) == refundable(old receipts, id) }
  claim every id: Text { credit_of(receipts, id) == credit_of(old receipts, id) }
  claim every id: Text { identical(homes.get(id)?.fee, (old homes).get(id)?.fee) }
  claim every id: Text { is_paid_down(homes, old homes, id) }
  claim every id: Text {
    settled(receipts, id) + marked.settles(id) - settled_for(homes, id)
      == settled(old receipts, id) + (old marked).settles(id) - settled_for(old homes, id)
  }

  most = Dollars.units(Int(min(i128(marked.credit.units), waiting.cents)))
  if most == 0 { return }
  prove not is_paid_up(homes, none)
  prove every _, receipt in receipts { not receipt.may_move(day) or receipt.credit == 0 }
  prove loose(receipts, day) == 0
  freed = displace(edit marked, edit receipts, edit homes, most)
  for at, (_, payment) in freed {
    invariant are_waiting(homes, waiting) and loose(receipts, day) <= waiting.cents
    invariant every id: Text { terms_of(receipts, id) == terms_of(old receipts, id) }
    invariant every id: Text { refundable(receipts, id) == refundable(old receipts, id) }
    invariant every id: Text {
      may_move(old receipts, id, day) or credit_of(receipts, id) == credit_of(old receipts, id)
    }

    invariant every id: Text {
      waiting.cents == 0
        or credit_of(receipts, id) == credit_of(old receipts, id)
        or freed[at..].any(each => each.1 == id)
    }

    invariant every id: Text { identical(homes.get(id)?.fee, (old homes).get(id)?.fee) }
    invariant every id: Text { is_paid_down(homes, old homes, id) }
    invariant every id: Text {
      settled(receipts, id) + marked.settles(id) - settled_for(homes, id)
        == settled(old receipts, id) + (old marked).settles(id) - settled_for(old homes, id)
    }

    edit receipt = receipts.get(payment) else panic("a payment is never dropped from its account")
    prove receipt.may_move(day)
    apply_credit(edit receipt, edit homes, edit waiting)
    prove receipt.credit == 0 or waiting.cents == 0
  }

  prove if waiting.cents == 0 {
    every _, receipt in receipts { not receipt.may_move(day) or receipt.credit == 0 }
  }
}

// Puts up to this much of a marked payment in place of the unmarked money that pays for its homes.
// Returns the payments that it freed, with the oldest first.
fn displace(
  edit marked: Receipt,
  edit receipts: Map<Text, Receipt>,
  edit homes: Map<Text, Home>,
  most: Money,
) -> List<Arrival> {
  spec day = old marked.collected
  proved require most <= marked.credit
  claim marked.terms() == (old marked).terms()
  claim every id: Text { marked.gone_for(id) == (old marked).gone_for(id) }
  claim every id: Text { gone(receipts, id) == gone(old receipts, id) }
  claim marked.credit <= old marked.credit and marked.refundable() == old marked.refundable()
  claim every id: Text { terms_of(receipts, id) == terms_of(old receipts, id) }
  claim every id: Text { refundable(receipts, id) == refundable(old receipts, id) }
  claim loose(receipts, day) <= loose(old receipts, day) + most.units
  claim every each in result { may_move(old receipts, each.1, day) }
  claim every id: Text {
    credit_of(receipts, id) == credit_of(old receipts, id) or result.any(each => each.1 == id)
  }

  claim every id: Text { identical(homes.get(id)?.fee, (old homes).get(id)?.fee) }
  claim every id: Text { settled_for(homes, id) == settled_for(old homes, id) }
  claim homes.values().sum(home => home.unpaid().units)
    == (old homes).values().sum(home => home.unpaid().units)
  claim every id: Text {
    settled(receipts, id) + marked.settles(id)
      == settled(old receipts, id) + (old marked).settles(id)
  }

  named = copy marked.homes else return []
  var left: Money = most, freed = List<Arrival>()
  for id in named {
    invariant left <= marked.credit and marked.terms() == (old marked).terms()
    invariant loose(receipts, day) + left.units == loose(old receipts, day) + most.units
    invariant every other: Text { terms_of(receipts, other) == terms_of(old receipts, other) }
    invariant every each in freed { may_move(old receipts, each.1, day) }
    invariant every other: Text {
      credit_of(receipts, other) == credit_of(old receipts, other)
        or freed.any(each => each.1 == other)
    }

    invariant every other: Text {
      settled(receipts, other) + marked.settles(other)
        == settled(old receipts, other) + (old marked).settles(other)
    }

    edit home = homes.get(id) else continue
    while left > 0 {
      invariant left <= marked.credit and marked.terms() == (old marked).terms()
      invariant loose(receipts, day) + left.units == loose(old receipts, day) + most.units
      invariant every other: Text { terms_of(receipts, other) == terms_of(old receipts, other) }
      invariant every each in freed { may_move(old receipts, each.1, day) }
      invariant every other: Text {
        credit_of(receipts, other) == credit_of(old receipts, other)
          or freed.any(each => each.1 == other)
      }

      invariant every other: Text {
        settled(receipts, other) + marked.settles(other)
          == settled(old receipts, other) + (old marked).settles(other)
      }

      newest = copy home.unmarked.peek() else break
      edit receipt =
        receipts.get(newest.1) else panic("a payment is never dropped from its account")
      amount = receipt.give_up(id, left, marked.collected)

      // What was given up is all that's missing, until the marked payment takes its place.
      prove every other: Text {
        settled(receipts, other) + marked.settles(other) + (if other == id { amount } else { 0 })
          == settled(old receipts, other) + (old marked).settles(other)
      }

      if amount == 0 {
        home.unmarked.pop(is_newer)
        continue
      }

      left -= amount
      _ = marked.pay_for(id, amount)
      freed.push(newest)
    }
  }

  freed.sorted()
}
