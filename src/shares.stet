// What one payment does for each of its homes.
import ./money { Dollars, Money }

// What a payment does for one home. Money that goes back unspent still settles the home's fee,
// however that falls and rises, until the home is removed.
pub data Share {
  settles: Money = 0,   // Of the home's fee.
  kept: Money = 0,      // What the district still has of that, or has spent.
  returned: Money = 0,  // What it has paid back unspent.
  in_time: Money = 0,   // What it had kept on the deadline, or has now if that's still to come.
}

// The home's weight when unspent money is divided. Paying a refund doesn't change it.
pub fn Share.stake(self) -> Money { @kept + @returned }

// One home's part of an amount.
pub data Part { home: Text, amount: Money }

pub spec fn total_for(parts: [Part], home: Str) -> Dollars {
  parts.sum(part => if part.home == home { part.amount } else { 0 })
}

pub spec fn kept_in(shares: Map<Text, Share>, home: Str) -> Money { shares.get(home)?.kept else 0 }

pub spec fn stake_in(shares: Map<Text, Share>, home: Str) -> Dollars {
  if shares.get(home) is some(share) { share.kept + share.returned } else { 0 }
}

pub spec fn total_kept(shares: Map<Text, Share>) -> Dollars {
  shares.values().sum(share => share.kept)
}

pub fn by_home(parts: [Part]) -> Map<Text, Money> {
  claim every id: Text { (result.get(id) else 0) == total_for(parts, id) }
  claim result.values().sum() == parts.sum(part => part.amount)

  var totals = Map<Text, Money>()
  for part in parts { totals.get_or_insert(part.home, 0) += part.amount }
  totals
}
