// What has to go back from a payment, to whom, and with how much interest.
import time { Date }
import ./balances { Balance, expired }
import ./dividing { divide, is_fair }
import ./money { Dollars, Money }
import ./numbering { Numbering, is_same_home }
import ./problems { Reason }
import ./receipts { Ground, Receipt }
import ./records { InterestRate, Permit, Rules }

// `home` is given if the refund goes to that home's owner.
pub data Refund {
  permit: Text,
  payment: Text,
  reason: Ground,
  home: Text?,
  recipient: Text,
  principal: Money,
  interest: Money,
  total: Money,
}

// What the district owes one person from a payment, before interest.
data Due { reason: Ground, home: Text?, recipient: Text, principal: Money }

// Whether a home was sold on a date, under any of its ids.
spec fn is_sold_on(permit: Permit, home: Str, date: Date) -> Bool {
  any id, sales in permit.sales { is_same_home(permit.plans, id, home) and sales.has(date) }
}

// A home's owner is its latest buyer, or its developer until it's sold.
pub spec fn is_owner(name: Str, permit: Permit, home: Str, day: Date) -> Bool {
  if every date: Date { date > day or not is_sold_on(permit, home, date) } {
    return name == permit.developer
  }

  any id, sales in permit.sales, bought, buyer in sales {
    is_same_home(permit.plans, id, home) and buyer == name and bought <= day and every date: Date {
      date <= bought or date > day or not is_sold_on(permit, home, date)
    }
  }
}

// An unspent fee goes to whom the rules name, and an overpayment always goes to its payer.
pub spec fn is_recipient(
  name: Str,
  reason: Ground,
  home: Text?,
  payer: Str,
  permit: Permit,
  rules: Rules,
  day: Date,
) -> Bool {
  if reason is :unspent and rules.unspent_goes_to is :owner {
    home is some(owned) and is_owner(name, permit, owned, day)
  } else {
    home is none and name == payer
  }
}

// Interest is within half a cent of principal * (percent / 100) * (days / 365).
pub spec fn has_interest(refund: Refund, percent: InterestRate, since: Date, to: Date) -> Bool {
  exact = refund.principal.units * percent.units * (to.day_number() - since.day_number())
  2 * (refund.interest.units * 365_000_000 - exact).abs() <= 365_000_000
    and refund.total == refund.principal + refund.interest
}

// The refunds that are still owed from a payment, of which `spent` has been spent. `taken_off` is
// the part of its overpayment that pays its payer's debts.
pub fn refunds_due(
  permit_id: Str,
  permit: Permit,
  numbering: Numbering,
  receipt: Receipt,
  spent: Money,
  taken_off: Money,
  rules: Rules,
  as_of: Date,
) -> List<Refund> fails Reason {
  require spent <= receipt.spendable(), taken_off <= receipt.credit, receipt.collected <= as_of
  proved require numbering.is_of(permit.plans)

  // Every cent that the payment's balance calls refunded is paid back already, taken off or listed.
  claim if succeeds {
    receipt.returned + taken_off + result.sum(refund => refund.principal)
      == Balance.of_payment(receipt, spent, as_of).refunded
  }

  // Each goes to the right person, with interest from the day of the payment.
  claim if succeeds {
    every refund in result {
      refund.permit == permit_id
        and refund.payment == receipt.id
        and refund.principal > 0
        and is_recipient(
          refund.recipient, refund.reason, refund.home, receipt.payer, permit, rules, as_of,
        )
        and has_interest(refund, rules.interest_percent, receipt.collected, as_of)
    }
  }

  // The payer gets back just what pays for no home or debt, and nothing is unspent too early.
  claim if succeeds {
    result.sum(refund => if refund.reason is :overpaid { refund.principal } else { 0 })
        == receipt.credit - taken_off
      and every refund in result { refund.reason is :overpaid or as_of > receipt.deadline }
  }

  // An owner's part, with what was paid for that home before, is in proportion to the home's money.
  claim if succeeds {
    every refund in result {
      if refund.home is some(home) {
        is_fair(receipt.shares, home, refund.principal, receipt.spendable() - spent)
      }
    }
  }

  days = time.days_between(receipt.collected, as_of)
  var refunds = List<Refund>()
  owed = amounts_due(permit, numbering, receipt, spent, taken_off, rules, as_of)
  for at, Due { reason, home, recipient, principal } in owed {
    invariant refunds.sum(refund => refund.principal) == owed[..at].sum(due => due.principal)
    invariant refunds.sum(refund => if refund.reason is :overpaid { refund.principal } else { 0 })
      == owed[..at].sum(due => if due.reason is :overpaid { due.principal } else { 0 })

    if principal == 0 { continue }
    interest = interest_on(principal, rules.interest_percent, days) else fail :too_large
    total = Dollars(principal).checked_add(interest) else fail :too_large
    refunds.push(Refund {
      permit: permit_id,
      payment: receipt.id,
      reason,
      home,
      recipient,
      principal,
      interest,
      total,
    })
  }

  refunds
}

fn amounts_due(
  permit: Permit,
  numbering: Numbering,
  receipt: Receipt,
  spent: Money,
  taken_off: Money,
  rules: Rules,
  as_of: Date,
) -> List<Due> {
  require spent <= receipt.spendable(), taken_off <= receipt.credit
  proved require numbering.is_of(permit.plans)
  claim result.sum(due => due.principal)
    == receipt.credit - taken_off + expired(receipt, spent, as_of)
  claim result.sum(due => if due.reason is :overpaid { due.principal } else { 0 })
    == receipt.credit - taken_off
  claim every due in result {
    is_recipient(due.recipient, due.reason, due.home, receipt.payer, permit, rules, as_of)
  }

  claim every due in result {
    due.reason is :overpaid or due.principal == 0 or as_of > receipt.deadline
  }

  claim every due in result {
    if due.home is some(home) {
      is_fair(receipt.shares, home, due.principal, expired(receipt, spent, as_of))
    }
  }

  unspent = expired(receipt, spent, as_of)
  to_payer = Due {
    reason: :overpaid,
    home: none,
    recipient: receipt.payer,
    principal: receipt.credit - taken_off,
  }

  [to_payer] + match rules.unspent_goes_to {
    :payer => [Due { ..to_payer, reason: :unspent, principal: unspent }]
    :owner => divide(receipt.shares, unspent).map(part => Due {
      reason: :unspent,
      home: part.home,
      recipient: owner(permit, numbering, part.home, as_of),
      principal: part.amount,
    })
  }
}

fn owner(permit: Permit, numbering: Numbering, home: Str, day: Date) -> Text {
  proved require numbering.is_of(permit.plans)
  claim is_owner(result, permit, home, day)

  sales = sales_of(permit, numbering, home)
  prove every date: Date {
    is_sold_on(permit, home, date) == sales.any(sale => sale.key == date)
  }

  latest = sales.filter(sale => sale.key <= day).max_by(sale => sale.key)
  latest?.value else permit.developer
}

// A home's buyers by date, under all of its ids.
fn sales_of(permit: Permit, numbering: Numbering, home: Str) -> List<MapEntry<Date, Text>> {
  proved require numbering.is_of(permit.plans)
  claim every sale in result {
    any id, sales in permit.sales {
      is_same_home(permit.plans, id, home) and sales.get(sale.key) == sale.value
    }
  }

  claim every id, sales in permit.sales, date, _ in sales {
    if is_same_home(permit.plans, id, home) { result.any(sale => sale.key == date) }
  }

  var found = List<MapEntry<Date, Text>>()
  ids = numbering.ids_of(home)
  for at, id in ids {
    invariant every other, sales in permit.sales, date, _ in sales {
      if ids[..at].has(other) { found.any(sale => sale.key == date) }
    }

    if permit.sales.get(id) is some(sales) { found.append(sales.entry_list()) }
  }

  found
}

// Simple interest, with 365 days to a year. Returns none if it's too large.
fn interest_on(principal: Money, percent: InterestRate, days: Size) -> Money? {
  // It's within half a cent of principal * (percent / 100) * (days / 365).
  claim if result is some(interest) {
    2 * (interest.units * 365_000_000 - principal.units * percent.units * days).abs() <= 365_000_000
  }

  whole: InterestRate = 100
  try Dollars(principal).mul_div(try percent.units.checked_mul(days), whole.units * 365, :half_up)
}
