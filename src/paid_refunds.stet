// Refuses paid refunds that would make a report wrong, in ways that show only once the spending is
// matched.
import time { Date }
import ./balances { expired }
import ./money { Dollars, Money }
import ./numbering { Numbering }
import ./problems { Problem, Reason }
import ./receipts { Receipt }
import ./records { PaidRefund, Payment, Records, Rules }

// Refunding money that was spent moves that spending to newer payments, whose owners then get less.
// `unspent` is what the payment had left on its deadline, given the rulings so far. A later plan
// can only lower what's due, so a refund that was ever listed passes.
pub fn check_was_unspent(
  payment: Payment,
  receipt: Receipt,
  numbering: Numbering,
  unspent: Money,
  as_of: Date,
) fails Problem {
  whole = receipt.spendable_in_time()
  var total: Money = 0, by_home = Map<Text, Money>()
  for paid in unspent_refunds(payment, as_of) {
    total += paid.principal
    var is_too_much = total > unspent
    if paid.home is some(named) {
      home = numbering.id_on(named, as_of)
      share = receipt.shares.get(home) else panic("the refund came out of this home's share")
      most = Dollars(unspent).mul_div(share.in_time.units, whole.units, :up)
        else panic("a share is no more than the whole")
      edit for_home = by_home.get_or_insert(home, 0)
      for_home += paid.principal
      if for_home > most { is_too_much = true }
    }

    if is_too_much and not paid.despite_spending { fail refusal(receipt, paid, :refund_was_spent) }
  }
}

// The permits in one zone that have had a check bounce so far, and the day of the latest.
pub type ZoneBounces { permits: Set<Text> = Set(), latest: Date? = none }

pub fn ZoneBounces.of(records: Records, zone: Str, as_of: Date) -> ZoneBounces {
  var found = ZoneBounces {}
  for id, permit in records.permits {
    if permit.zone != zone { continue }
    day = permit.bounces(as_of).last() else continue
    found.permits.add(id)
    found.latest = max(day, found.latest else day)
  }

  found
}

// A bounce can leave money spent that was owed when it was paid back. One in another permit counts
// only if it's after the payment's deadline, as reports allowed for an earlier one by then.
fn ZoneBounces.lets_off(self, permit: Str, receipt: Receipt) -> Bool {
  @permits.has(permit) or @latest is some(day) and day > receipt.deadline
}

// An overpaid refund can take the place of unspent money that has gone back only if that much of
// the payment was still owed. If not, its payer has had the overpayment already.
pub fn check_was_owed(permit: Str, receipt: Receipt, unspent: Money, bounced: ZoneBounces)
    fails Problem {
  if bounced.lets_off(permit, receipt) { return }
  spent = receipt.spendable_in_time() - unspent
  swap = receipt.swaps.first_where(each => each.left < spent) else return
  fail Problem { place: "payment {receipt.id}, refund of {swap.date}", reason: :refund_too_large }
}

// A refund that names no home is taken to have gone to all of the payment's owners. If they're owed
// more, it may have gone to just one, who would be paid twice with the others' money.
pub fn check_owners_are_known(
  payment: Payment,
  receipt: Receipt,
  spent: Money,
  rules: Rules,
  as_of: Date,
) fails Problem {
  require spent <= receipt.spendable()

  if rules.unspent_goes_to is :payer or expired(receipt, spent, as_of) == 0 { return }
  if receipt.shares.count((_, share) => share.stake() > 0) == 1 { return }
  for paid in unspent_refunds(payment, as_of) {
    if paid.home is none { fail refusal(receipt, paid, :needs_home) }
  }
}

// The unspent money that has been paid back so far, with the earliest first.
fn unspent_refunds(payment: Payment, as_of: Date) -> List<PaidRefund> {
  payment.refunded
    .filter(paid => paid.reason is :unspent and paid.principal > 0 and paid.date <= as_of)
    .sorted_by(paid => paid.date)
}

fn refusal(receipt: Receipt, paid: PaidRefund, reason: Reason) -> Problem {
  Problem { place: "payment {receipt.id}, refund of {paid.date}", reason }
}
