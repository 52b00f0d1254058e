// What a report should say of a model that has been through its history.
import ../money { Dollars }
import ../receipts { Ground }
import ../refunds { Refund }
import ../shares { Part }
import ../worlds { PaymentId, Tick, World, buyer, interest_percent }
import ./coins { Coin, Model, Paid, Portion }

// The days from each tick to the next.
pub const days_in_tick = [182, 184, 181, 184, 181, 184, 181, 184, 182]

pub fn refunds_from(model: Model, world: World, payment: PaymentId, now: Tick) -> List<Refund> {
  (permit, drawn) = (payment.permit, world.payment(payment))
  coins = model.coins_of(payment)
  unspent = coins.count(coin => coin.is_idle() and not coin.is_in_time(now))
  developer = "builder {permit}"
  payer = if drawn.is_by_bank { "bank" } else { developer }

  var owed: List<(Ground, Text?, Text, Int)> = [
    (:overpaid, none, payer, coins.count(coin => coin.is_overpaid() and not coin.is_taken_off)),
  ]
  match world.unspent_goes_to {
    :payer => owed.push((:unspent, none, payer, unspent))
    :owner => for Portion { home, cents } in model.share_out(payment, unspent) {
      sold = world.sales[permit][home].filter(tick => 0 < tick <= now).max()
      owed.push((:unspent, "{home}", (sold.map(tick => buyer(home, tick)) else developer), cents))
    }
  }

  owed.filter(((_, _, _, cents)) => cents > 0).map(((reason, home, recipient, cents)) => {
    interest = (cents * interest_percent * days_in_tick[drawn.tick..now].sum() + 18_250) / 36_500
    Refund {
      permit: "{permit}",
      payment: "{payment.number}",
      reason,
      home,
      recipient,
      principal: Dollars.units(cents),
      interest: Dollars.units(interest),
      total: Dollars.units(cents + interest),
    }
  })
}

// The first paid refund that names no home, though several owners share its payment and are owed
// more.
pub fn first_unclear(model: Model, world: World, now: Tick) -> Paid? {
  unclear = model.paid.filter(paid => {
    world.unspent_goes_to is :owner
      and paid.refund.reason is :unspent
      and paid.refund.home is none
      and paid.refund.principal > 0
      and Set.of(model.stakes(paid.payment)).size > 1
      and refunds_from(model, world, paid.payment, now).any(refund => refund.reason is :unspent)
  })

  unclear.min_by(
    paid => (paid.payment.permit, world.payment(paid.payment).tick, paid.payment.number)
  )
}

// What's collected, spent, held and refunded.
pub fn tally(coins: [Coin], now: Tick) -> List<Int> {
  [
    coins.size,
    coins.count(coin => coin.is_spent),
    coins.count(coin => coin.is_held(now)),
    coins.count(coin => not coin.is_spent and not coin.is_held(now)),
  ]
}

pub fn pays_for(coins: [Coin]) -> List<Part> {
  [0, 1, 2]
    .map(home => Part {
      home: "{home}",
      amount: Dollars.units(coins.count(coin => coin.home == home and not coin.is_spare)),
    })
    .filter(part => part.amount > 0)
}
