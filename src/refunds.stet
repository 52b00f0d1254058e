// What has to go back from a payment, to whom, and with how much interest.
import time { Date }
import ./balances { Balance, expired }
import ./money { Dollars, Money }
import ./problems { Reason }
import ./receipts { Ground, Receipt }
import ./records { InterestRate, Permit, Rules }

// `home` is given if the refund goes to that home's owner.
pub data Refund {
  permit: Text,
  payment: Text,
  reason: Ground,
  home: Text?,
  recipient: Text,
  principal: Money,
  interest: Money,
  total: Money,
}

data Debt { reason: Ground, home: Text?, recipient: Text, principal: Money }

// The refunds that are still owed from a payment, of which `spent` has been spent.
pub fn refunds_due(
  permit_id: Str,
  permit: Permit,
  receipt: Receipt,
  spent: Money,
  rules: Rules,
  as_of: Date,
) -> List<Refund> fails Reason {
  require spent <= receipt.spendable(), receipt.collected <= as_of

  // Every cent that the payment's balance calls refunded is either paid back already or listed.
  claim if succeeds {
    receipt.returned + result.sum(refund => refund.principal)
      == Balance.of_payment(receipt, spent, as_of).refunded
  }

  days = time.days_between(receipt.collected, as_of)
  var refunds = List<Refund>()
  owed = debts(permit, receipt, spent, rules, as_of)
  for at, Debt { reason, home, recipient, principal } in owed {
    invariant refunds.sum(refund => refund.principal) == owed[..at].sum(debt => debt.principal)

    if principal == 0 { continue }
    interest = interest_on(principal, rules.interest_percent, days) else fail :too_large
    total = Dollars(principal).checked_add(interest) else fail :too_large
    refunds.push(Refund {
      permit: permit_id,
      payment: receipt.id,
      reason,
      home,
      recipient,
      principal,
      interest,
      total,
    })
  }

  refunds
}

fn debts(permit: Permit, receipt: Receipt, spent: Money, rules: Rules, as_of: Date) -> List<Debt> {
  unspent = expired(receipt, spent, as_of)
  to_payer = Debt {
    reason: :overpaid,
    home: none,
    recipient: receipt.payer,
    principal: receipt.credit,
  }

  [to_payer] + match rules.unspent_goes_to {
    :payer => [Debt { ..to_payer, reason: :unspent, principal: unspent }]
    :owner => receipt.divide(unspent).map(part => Debt {
      reason: :unspent,
      home: part.home,
      recipient: owner(permit, part.home, as_of),
      principal: part.amount,
    })
  }
}

// A home's latest buyer, or its developer until it's sold.
fn owner(permit: Permit, home: Str, day: Date) -> Text {
  sales = permit.sales.get(home) else return permit.developer
  latest = sales.entry_list().filter(sale => sale.key <= day).max_by(sale => sale.key)
  latest?.value else permit.developer
}

// Simple interest, with 365 days to a year. Returns none if it's too large.
fn interest_on(principal: Money, percent: InterestRate, days: Size) -> Money? {
  // It's within half a cent of principal * (percent / 100) * (days / 365).
  claim if result is some(interest) {
    2 * (interest.units * 365_000_000 - principal.units * percent.units * days).abs() <= 365_000_000
  }

  whole: InterestRate = 100
  try Dollars(principal).mul_div(try percent.units.checked_mul(days), whole.units * 365, :half_up)
}
