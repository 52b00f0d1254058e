// How much the model lets a payment pay back, and which coins go.
import ../receipts { Ground }
import ../worlds { PaymentId }
import ./coins { Coin, Model, Paid }

// The latest bounce in a payment's permit, and the cents that could go back just before it.
pub data CarriedOver { bounce: Int, cents: Int }

// How many more cents a payment could pay back, if this many count as spent.
pub fn most_payable(
  model: Model,
  payment: PaymentId,
  reason: Ground,
  home: Int?,
  tick: Int,
  spent: Int = 0,
) -> Int {
  match reason {
    :overpaid => {
      traced = model.traced(payment)
      owed = model.coins_of(payment).count(coin => not coin.is_returned) - spent
      if model.is_all_payers { max(traced, min(owed, model.refundable(payment))) } else { traced }
    }
    :unspent => model.coins_of(payment).count(
      coin => coin.is_kept() and not coin.is_in_time(tick) and (home is none or coin.home == home)
    )
  }
}

pub fn pay_back(
  edit model: Model,
  paid: Paid,
  vouched: Int = 0,
  carried_over: CarriedOver? = none,
) {
  (payment, cents) = (paid.payment, paid.refund.principal.units)
  var moved = 0
  if paid.refund.reason is :overpaid {
    if model.is_all_payers and cents > model.traced(payment) { moved = model.swap(payment, cents) }
    if model.gather(payment, cents, cents <= vouched) < cents {
      panic("no bounce undoes an overpaid refund")
    }

    for edit surplus in model.surpluses {
      if surplus.payment == payment { surplus.paid_since += cents }
    }

    if model.refundable(payment) == 0 {
      for edit use in model.uses {
        if use.payment == payment { use.was_overpaid = false }
      }
    }
  } else if cents > most_payable(model, payment, :unspent, paid.home, paid.tick) {
    model.is_undone = true
    return
  } else if carried_over is some(carried) {
    if carried.cents > 0 and carried.bounce <= paid.tick { model.place_carried_over(payment) }
  }

  if paid.refund.reason is :overpaid {
    model.return_coins(payment, none, cents)
    model.return_to_all(payment, moved)
  } else if paid.home is some(home) {
    model.return_coins(payment, home, cents)
  } else {
    model.return_to_all(payment, cents)
  }

  model.settle(paid.tick)
}

// Frees the payment's coin that last paid a charge, if there's one that's still there to pay back.
fn Model.take_back(edit self, payment: PaymentId, is_vouched: Bool) -> Bool {
  for use in reverse copy @uses {
    if use.payment != payment { continue }

    // Only a coin that has gone back unspent can put an overpaid refund out of reach.
    if not is_vouched
        and not use.was_overpaid
        and @coins_of(payment).any(coin => coin.returned_for is not none) {
      break
    }

    at = @coins.find_last_where(
      coin => (coin.payment, coin.home) == (payment, use.home) and coin.is_kept()
    ) else continue
    @coins[at].home = none
    @forget_use(payment, use.home)
    return true
  }

  false
}

// Makes as many as it can of these cents of a payment overpaid again, and returns how many are.
fn Model.gather(edit self, payment: PaymentId, cents: Int, is_vouched: Bool = false) -> Int {
  var found = min(cents, @coins_of(payment).count(coin => coin.is_overpaid()))
  while found < cents and @take_back(payment, is_vouched) { found += 1 }
  found
}

// How many of a payment's cents that were overpaid are still there to pay back.
fn Model.traced(self, payment: PaymentId) -> Int {
  var trial = copy self
  trial.gather(payment, @refundable(payment))
}

// Makes the coins that last paid a charge overpaid again, even those that went back unspent, and
// returns how many those were.
fn Model.swap(edit self, payment: PaymentId, cents: Int) -> Int {
  var moved = 0
  for _ in @coins_of(payment).count(coin => coin.is_overpaid())..cents {
    home = @uses.last_where(use => use.payment == payment)?.home
      else panic("it has paid that many charges")
    at = @coins.find_last_where(
      coin => (coin.payment, coin.home) == (payment, home) and coin.is_kept()
    )
      else @coins.find_last_where(coin => (coin.payment, coin.returned_for) == (payment, home))
      else panic("a coin joined this home")
    if @coins[at].is_returned { moved += 1 }
    @coins[at] = Coin { ..@coins[at], home: none, is_returned: false, returned_for: none }
    @forget_use(payment, home)
  }

  moved
}

fn Model.return_to_all(edit self, payment: PaymentId, cents: Int) {
  for portion in @share_out(payment, cents) { @return_coins(payment, portion.home, portion.cents) }
}

// The coins are overpaid if there's no home.
fn Model.return_coins(edit self, payment: PaymentId, home: Int?, cents: Int) {
  for _ in 0..cents {
    at = @coins.find_last_where(
      coin => (coin.payment, coin.home) == (payment, home) and not coin.is_returned
    ) else panic("it has that many")
    @coins[at].is_returned = true
    @coins[at].returned_for = home
  }
}

// After a bounce, the cents that may still go back as overpaid are the last that joined a home.
fn Model.place_carried_over(edit self, payment: PaymentId) {
  coins = @coins_of(payment)
  var left = @refundable(payment) - coins.count(coin => coin.is_overpaid())
  var kept = coins.filter(coin => coin.is_kept()).filter_map(coin => coin.home)
  for at in reverse 0..@uses.size {
    edit use = @uses[at]
    if use.payment != payment { continue }
    if left <= 0 {
      use.was_overpaid = false
    } else if kept.find(use.home) is some(found) {
      _ = kept.remove(found)
      left -= 1
    }
  }
}
