// Finds a permit's history when some of its checks may have bounced. A bounce rewrites the history
// as if the check had never been made, which can take away the grounds for an overpaid refund that
// the district has already paid. There are two allowances for those:
// - A refund is *vouched* for if it would be good with none of the bounces entered.
// - What could be paid back on the day before a bounce is *carried over* it.
// Once the spending is matched, a bounce also lets a refund off one check in paid_refunds.stet.
import time { Date }
import ./permits { ByPayment, CarriedOver, History, accepted_refunds, replay }
import ./problems { Problem }
import ./records { Permit, Rules }

// Returns the first of three replays that's accepted.
pub fn history_of(id: Str, permit: Permit, rules: Rules, as_of: Date) -> History fails Problem {
  claim if succeeds { result.is_of(permit, rules, as_of) }

  // The first makes no allowance, since one can change which homes a good refund comes from.
  {
    return replay(id, permit, rules, as_of)
  } catch problem {
    if problem.reason is not :refund_too_large or permit.bounces(as_of).is_empty() { fail problem }
  }

  // The second makes both.
  vouched = accepted_refunds(id, before_bounces_were_entered(permit), rules, as_of)
  {
    carried_over = carry_over(id, permit, rules, as_of, vouched)
    replay(id, permit, rules, as_of, vouched, carried_over)
  } catch problem {
    // The third carries nothing over, so that what's vouched for stands even if the records were
    // refused on the day before some bounce. If that fails too, the second's problem is given.
    replay(id, permit, rules, as_of, vouched) catch _ { fail problem }
  }
}

fn before_bounces_were_entered(take permit: Permit) -> Permit {
  for _, edit payment in permit.payments { payment.bounced = none }
  permit
}

// What's carried over the latest bounce. Each bounce rewrites the history, so this replays it as it
// stood on the day before each in turn.
fn carry_over(
  id: Str,
  permit: Permit,
  rules: Rules,
  as_of: Date,
  vouched: ByPayment,
) -> CarriedOver? fails Problem {
  var carried_over: CarriedOver? = none
  for bounce in permit.bounces(as_of) {
    eve = bounce.plus_days(-1) else continue  // No report is for an earlier day.
    receipts = replay(id, permit, rules, eve, vouched, carried_over).account.receipts
    amounts = Map.of(
      receipts.values(),
      receipt => (receipt.id, receipt.overpaid_limit(rules.is_all_payers())),
    )
    carried_over = CarriedOver { bounce, amounts }
  }

  carried_over
}
