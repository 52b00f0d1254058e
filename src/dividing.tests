import ./helpers { day }
import ./receipts { Receipt }
import ./worlds { Cents }

// A payment that has paid these fees, for homes "0", "1" and so on.
fn paying(fees: [Money]) -> Receipt {
  var receipt = Receipt.new("R", "Ann", day("2020-01-01"), day("2025-01-01"), fees.sum())
  for at, fee in fees { _ = receipt.pay_for("{at}", fee) }
  receipt
}

fn Receipt.pay_owner(edit self, home: Str, amount: Money) {
  @pay_back_unspent(amount, day("2026-01-01"), Text(home))
}

test "if one owner has had too much, the others share the shortfall equally" {
  var receipt = paying([400, 400, 200, 20])
  receipt.pay_owner("0", 300)
  expect divide(receipt.shares, 210).map(part => part.amount) == [0, 155, 55, 0]
  expect divide(receipt.shares, 210.01).map(part => part.amount) == [0, 155.01, 55, 0]
  expect divide(receipt.shares, 210.03).map(part => part.amount) == [0, 155.02, 55.01, 0]
}

test "paying some of one owner's part leaves each other's as it was, to the cent" (
  homes: [(Cents, Cents, Cents); 6],
  spent: Cents,
) {
  // Each home has money that's kept and money that has gone back, and is then paid some more.
  var receipt = paying(homes.map(((kept, returned, _)) => Dollars.units(kept + returned)))
  for at, (_, returned, _) in homes { receipt.pay_owner("{at}", Dollars.units(returned)) }

  unspent: Money = max(0, receipt.spendable() - Dollars.units(spent))
  var owed = divide(receipt.shares, unspent)
  for at in 0..owed.size {
    paid = min(owed[at].amount, Dollars.units(homes[at].2))
    receipt.pay_owner(owed[at].home, paid)
    owed[at].amount -= paid
    left = owed.sum(part => part.amount)
    expect divide(receipt.shares, left) == owed or left == 0
  }
}
