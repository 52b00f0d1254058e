// Why each home's part of a payment's unspent money is fair.
part of receipts

// `fair` has each home's share of all the unspent money, `full` what it lacks of that, and `owed`
// what it gets once any shortfall is cut.
proof fn divides_fairly(
  receipt: Receipt,
  amount: Money,
  fair: [Dollars],
  full: [Money],
  owed: [Money],
) {
  spec shares = receipt.shares.values()
  spec whole = receipt.stakes()
  spec unspent = amount.units + shares.sum(each => each.returned.units)

  require fair.size == shares.size, full.size == shares.size, owed.size == shares.size
  require fair.sum() == amount + shares.sum(share => share.returned)
  require every i, share in shares {
    (fair[i].units * whole - unspent * (share.kept.units + share.returned.units)).abs() < whole
  }

  require every i, share in shares {
    full[i] == max(0, fair[i] - share.returned) and owed[i] <= full[i]
  }

  require full.sum() != amount or owed == full

  claim every i, home in receipt.shares.keys() { receipt.is_fair(home, owed[i], amount) }

  prove if not receipt.is_any_ahead(amount) {
    every i, share in shares { full[i] + share.returned == fair[i] }
  }

  // So unless some home is ahead, there's no shortfall to cut.
  prove if not receipt.is_any_ahead(amount) {
    full.sum() + shares.sum(share => share.returned) == fair.sum()
  }
}
