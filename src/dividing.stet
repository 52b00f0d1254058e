// Divides a payment's unspent money among its homes, given its share in each.
part proofs/dividing

import ./money { Dollars, Money }
import ./shares { Part, Share, kept_in, stake_in, total_kept }

spec fn stakes(shares: Map<Text, Share>) -> Int {
  shares.values().sum(each => each.kept.units + each.returned.units)
}

// How far a home would be over its exact share of all the unspent money, if it had this part too.
// `amount` is what's still unspent, and the result is in cents times `stakes`.
spec fn excess(shares: Map<Text, Share>, share: Share, part: Money, amount: Money) -> Int {
  unspent = amount.units + shares.values().sum(each => each.returned.units)
  (share.returned.units + part.units) * stakes(shares)
    - unspent * (share.kept.units + share.returned.units)
}

spec fn is_any_ahead(shares: Map<Text, Share>, amount: Money) -> Bool {
  any share in shares.values() { excess(shares, share, 0, amount) > 0 }
}

// Whether a part brings its home to within a cent of its exact share. It may be less only if some
// home has had more than its own share.
pub spec fn is_fair(shares: Map<Text, Share>, home: Str, part: Money, amount: Money) -> Bool {
  share = shares.get(home) else return false
  (part == 0 or excess(shares, share, part, amount) < stakes(shares))
    and (excess(shares, share, part, amount) > -stakes(shares) or is_any_ahead(shares, amount))
}

// Divides what's still unspent among the payment's homes. What has gone back is divided along with
// it and then taken off, so that paying one home's part leaves the others' as they were.
pub fn divide(shares: Map<Text, Share>, amount: Money) -> List<Part> {
  proved require amount <= total_kept(shares)
  claim result.sum(part => part.amount) == amount
  claim every part in result { is_fair(shares, part.home, part.amount, amount) }
  claim amount == 0 or result.map(part => part.home) == shares.keys()

  if amount == 0 { return [] }
  (homes, in_order) = (shares.keys(), shares.values())
  unspent: Dollars = amount + in_order.sum(share => share.returned)
  fair = unspent.split_by_weights(in_order.map(share => share.stake().units))
    else panic("some of the payment is spendable")
  var owed = List<Money>.filled_by(fair.size, at => max(0, fair[at] - in_order[at].returned))

  // A home that has had more than its share leaves the others short.
  spec full = owed
  cut_equally(edit owed, owed.sum() - amount)

  prove in_order.map(share => share.stake().units).sum() == stakes(shares)
  proof divides_fairly(shares, amount, fair, full, owed)
  List.filled_by(owed.size, at => Part { home: homes[at], amount: owed[at] })
}

// Takes the same from each amount, as far as it goes, with the odd cents from the last ones.
fn cut_equally(edit amounts: List<Money>, total: Money) {
  require total <= amounts.sum()
  claim amounts.size == (old amounts).size and amounts.sum() == (old amounts).sum() - total
  claim every at, amount in amounts { amount <= (old amounts)[at] }
  claim if total == 0 { amounts == old amounts }

  var left = total
  while left > 0 {
    each = Dollars.units(max(1, left.units / amounts.count(amount => amount > 0)))
    for at in reverse 0..amounts.size {
      invariant amounts.size == (old amounts).size
        and amounts.sum() - left == (old amounts).sum() - total

      cut = min(min(each, amounts[at]), left)
      amounts[at] -= cut
      left -= cut
    }
  }
}

// Counts unspent money as gone back to all of the homes, each for its part.
pub fn spread_unspent(edit shares: Map<Text, Share>, amount: Money) {
  proved require amount <= total_kept(shares)
  claim total_kept(shares) == total_kept(old shares) - amount
  claim every id: Text {
    shares.get(id)?.settles == (old shares).get(id)?.settles
      and kept_in(shares, id) <= kept_in(old shares, id)
      and stake_in(shares, id) == stake_in(old shares, id)
  }

  parts = divide(shares, amount)
  for at, part in parts {
    invariant total_kept(shares) + parts[..at].sum(done => done.amount) == total_kept(old shares)

    return_unspent(edit shares, part.home, part.amount)
  }
}

pub fn return_unspent(edit shares: Map<Text, Share>, home: Str, amount: Money) {
  edit share = shares.get(home) else panic("the payment has kept money for this home")
  share.kept -= amount
  share.returned += amount
}
