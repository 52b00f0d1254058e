// Why each home's part of a payment's unspent money is fair.
part of dividing

// `fair` has each home's share of all the unspent money, `full` what it lacks of that, and `owed`
// what it gets once any shortfall is cut.
proof fn divides_fairly(
  shares: Map<Text, Share>,
  amount: Money,
  fair: [Dollars],
  full: [Money],
  owed: [Money],
) {
  spec in_order = shares.values()
  spec whole = stakes(shares)
  spec unspent = amount.units + in_order.sum(each => each.returned.units)

  require fair.size == in_order.size, full.size == in_order.size, owed.size == in_order.size
  require fair.sum() == amount + in_order.sum(share => share.returned)
  require every i, share in in_order {
    (fair[i].units * whole - unspent * (share.kept.units + share.returned.units)).abs() < whole
  }

  require every i, share in in_order {
    full[i] == max(0, fair[i] - share.returned) and owed[i] <= full[i]
  }

  require full.sum() != amount or owed == full

  claim every i, home in shares.keys() { is_fair(shares, home, owed[i], amount) }

  prove if not is_any_ahead(shares, amount) {
    every i, share in in_order { full[i] + share.returned == fair[i] }
  }

  // So unless some home is ahead, there's no shortfall to cut.
  prove if not is_any_ahead(shares, amount) {
    full.sum() + in_order.sum(share => share.returned) == fair.sum()
  }
}
