// Matches one zone's spending to the oldest money that it may use.
import time { Date }
import ./money { Money }

// The part of a payment that the district may spend. `number` is the caller's own.
pub data Fund { number: Size, zone: Text, collected: Date, deadline: Date, left: Money }

// Money that was taken from the fund at this position in the pool.
pub data Draw { position: Size, amount: Money }

pub data Funding { draws: List<Draw>, uncovered: Money }

pub spec fn may_use(fund: Fund, zone: Str, day: Date) -> Bool {
  fund.zone == zone and fund.collected <= day and day <= fund.deadline
}

// Spending comes in date order, so the funds before `next` are never worth looking at again.
pub type Pool {
  pub readonly zone: Text,
  pub readonly funds: List<Fund>,
  pub readonly today: Date,
  next: Size,
}
  claim every fund in @funds { fund.zone == @zone }
  claim every i in 0..@funds.size, j in i..@funds.size {
    @funds[i].collected <= @funds[j].collected
  }
  claim @next <= @funds.size
  claim every i in 0..@next { @funds[i].left == 0 or @funds[i].deadline < @today }

// Pools the funds of one zone. Those collected on the same day keep the order they're given in.
pub fn Pool.new(zone: Str, funds: [Fund]) -> Pool {
  claim result.zone == zone
    and is_permutation(result.funds, funds.filter(fund => fund.zone == zone))

  own = funds.filter(fund => fund.zone == zone).sorted_by(fund => fund.collected)
  Pool { zone, funds: own, today: Date { year: 0, month: 1, day: 1 }, next: 0 }
}

pub fn Pool.spend(edit self, day: Date, amount: Money) -> Funding {
  require @today <= day
  spec before = old @funds

  claim @zone == old @zone and @today == day and @funds.size == before.size

  // Each fund loses just what was drawn from it, and the draws cover all but `uncovered`.
  claim every i in 0..before.size { @funds[i] == Fund { ..before[i], left: @funds[i].left } }
  claim every i in 0..before.size {
    before[i].left - @funds[i].left == result.draws.sum(draw => taken_from(i, draw))
  }

  claim result.draws.sum(draw => draw.amount) + result.uncovered == amount

  // Only fees from this zone are used, once they're collected and until their deadline.
  claim every draw in result.draws {
    draw.position < before.size and may_use(before[draw.position], @zone, day)
  }

  // No money is used while older money could be, and none is left if the spending isn't covered.
  claim every draw in result.draws, i in 0..draw.position {
    if may_use(before[i], @zone, day) { @funds[i].left == 0 }
  }

  claim if result.uncovered > 0 {
    every fund in @funds {
      if may_use(fund, @zone, day) { fund.left == 0 }
    }
  }

  @today = day
  var draws = List<Draw>(), needed = amount
  while needed > 0 and @next < @funds.size and @funds[@next].collected <= day {
    edit fund = @funds[@next]
    if fund.left == 0 or fund.deadline < day {
      @next += 1
      continue
    }

    taken = min(needed, fund.left)
    fund.left -= taken
    needed -= taken
    draws.push(Draw { position: @next, amount: taken })
  }

  Funding { draws, uncovered: needed }
}

spec fn taken_from(position: Int, draw: Draw) -> Money {
  if draw.position == position { draw.amount } else { 0 }
}
