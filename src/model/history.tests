// Takes the model through a world's history, paying drawn refunds, and again after each bounce.
import ../money { Dollars }
import ../owed_back { OwedBack }
import ../receipts { Ground }
import ../records { PaidRefund }
import ../worlds { Bounces, Cents, DrawnPlan, OneOfEight, OneOfThree, PaymentId, Tick, World }
import ../worlds { date_of, zone_of }
import ./coins { Coin, Model, Paid, Surplus }
import ./paying_back { CarriedOver, most_payable, pay_back }

// The district pays back up to this many cents of one of the world's payments, this many ticks
// after it was made, even if they were spent. Unspent money may be for one home.
pub data DrawnRefund {
  payment: OneOfEight,
  wait: Tick,
  reason: Ground,
  cents: Cents,
  home: OneOfThree?,
}

// What bounces leave of the histories before them. The refunds up to `until` are facts.
data Past {
  until: Int = -1,
  paid: List<Paid> = [],
  carried_over: Map<PaymentId, CarriedOver> = Map(),
  plain: List<Int> = [],      // The permits whose refunds are tried with nothing carried over.
  is_vouching: Bool = false,  // Whether those are still vouched for.
  is_undone: Bool = false,
}

// History is begun again whenever a check bounces.
pub fn run_model(
  world: World,
  paid_back: [DrawnRefund],
  now: Tick,
  bounces: Bounces = Map(),
) -> Model {
  var past = Past {}
  for tick in 1..=now {
    permits = bounces.keys().filter(check => bounces[check] == tick).map(check => check.permit)
    if permits.is_empty() { continue }
    eve = run_history(world, paid_back, tick - 1, bounces, past)
    past = Past { ..past, until: tick - 1, paid: eve.paid, is_undone: eve.is_undone }
    for permit in permits {
      for payment in world.oldest_first(permit) {
        past.carried_over[payment] = CarriedOver {
          bounce: tick,
          cents: eve.overpaid_limit(payment),
        }
      }
    }
  }

  model = run_history(world, paid_back, now, bounces, past)
  if bounces.is_empty() or not model.is_all_payers { return model }

  // What's carried over can change which homes a payer's refund comes from. It plays no part in a
  // permit whose refunds are all good without it.
  past = Past { ..past, until: now, paid: model.paid, plain: [0, 1, 2], is_undone: model.is_undone }
  plain = run_history(world, paid_back, now, bounces, past)
  if plain.refused.is_empty() { return plain }
  past.plain.retain(permit => plain.refused.all(payment => payment.permit != permit))
  run_history(world, paid_back, now, bounces, past)
}

// Whether a permit's refunds are all good if they're vouched for, but nothing is carried over.
pub fn is_good_by_vouching(
  world: World,
  paid: [Paid],
  now: Tick,
  bounces: Bounces,
  permit: Int,
) -> Bool {
  past = Past { until: now, paid, plain: [0, 1, 2], is_vouching: true }
  run_history(world, [], now, bounces, past).refused.all(payment => payment.permit != permit)
}

// How many of a payment's cents have gone back as overpaid, or still could.
fn Model.overpaid_limit(self, payment: PaymentId) -> Int {
  gone = @coins_of(payment).count(coin => coin.is_returned and coin.returned_for is none)
  gone + most_payable(self, payment, :overpaid, none, 0)
}

// One telling of a world's history, up to `now`, in which the checks that have bounced by then were
// never made. `unaware` knows of no bounce, and follows only the permits that have had one.
data History { world: World, bounces: Bounces, now: Tick, past: Past, model: Model, unaware: Model }

fn run_history(
  world: World,
  paid_back: [DrawnRefund],
  now: Tick,
  bounces: Bounces,
  past: Past,
) -> Model {
  empty = Model { is_all_payers: world.unspent_goes_to is :payer }
  model = Model { ..empty, is_undone: past.is_undone }
  var history = History { world, bounces, now, past, model, unaware: empty }
  for tick in 0..=now {
    for permit in 0..3 {
      if world.plan_at(permit, tick) is some(plan) { history.amend(plan) }
      for payment in world.oldest_first(permit) {
        if world.payment(payment).tick == tick { history.collect(payment) }
      }
    }

    for paid in past.paid.filter(each => each.tick == tick) { history.pay_back(paid) }
    for drawn in paid_back.sorted_by(each => each.payment) {
      if history.draw(drawn, tick) is some(paid) { history.pay_back(paid) }
    }

    history.model.note_kept(tick)
  }

  history.model.close(world, bounces, now)
  history.model
}

pub fn has_bounced(bounces: Bounces, payment: PaymentId, now: Int) -> Bool {
  bounces.get(payment) is some(tick) and tick <= now
}

fn History.has_bounces(self, permit: Int) -> Bool {
  @bounces.any((check, tick) => check.permit == permit and tick <= @now)
}

fn History.amend(edit self, plan: DrawnPlan) {
  @model.amend(plan)
  if @has_bounces(plan.permit) { @unaware.amend(plan) }
}

fn History.collect(edit self, payment: PaymentId) {
  drawn = @world.payment(payment)
  coin = Coin { payment, tick: drawn.tick, named: @world.named_by(drawn) }
  if @has_bounces(payment.permit) { @unaware.collect(coin, drawn.cents) }
  if has_bounced(@bounces, payment, @now) { return }
  if @past.carried_over.get(payment) is some(carried) and not @past.plain.has(payment.permit) {
    @model.surpluses.push(Surplus { payment, cents: carried.cents })
  }

  @model.collect(coin, drawn.cents)
}

// How many cents a payment could pay back as overpaid if no bounce had been entered.
fn History.vouched(self, payment: PaymentId, tick: Int) -> Int {
  if @unaware.refused.has(payment) {
    0
  } else {
    most_payable(@unaware, payment, :overpaid, none, tick)
  }
}

fn History.pay_back(edit self, paid: Paid) {
  payment = paid.payment
  if not has_bounced(@bounces, payment, @now) {
    if @past.plain.has(payment.permit) {
      @model.try_paying(paid, if @past.is_vouching { @vouched(payment, paid.tick) } else { 0 })
    } else {
      pay_back(edit @model, paid, @vouched(payment, paid.tick), @past.carried_over.get(payment))
    }
  }

  @unaware.try_paying(paid)
  @model.paid.push(paid)
}

// Pays a refund, unless it or one of its payment's earlier ones would be refused.
fn Model.try_paying(edit self, paid: Paid, vouched: Int = 0) {
  var most = most_payable(self, paid.payment, paid.refund.reason, paid.home, paid.tick)
  if paid.refund.reason is :overpaid { most = max(most, vouched) }
  if paid.refund.principal.units > most { @refused.push(paid.payment) }
  if not @refused.has(paid.payment) { pay_back(edit self, paid, vouched) }
}

// As much of a drawn refund as can be paid, if this is its tick and the past hasn't settled it.
fn History.draw(self, drawn: DrawnRefund, tick: Int) -> Paid? {
  made = @world.payments[drawn.payment].tick
  if tick <= @past.until or tick != made + drawn.wait { return none }
  payment = @world.id_of(drawn.payment)
  spent = if @is_let_off(payment) { 0 } else { @model.spent_in_time(@world, payment, tick) }
  @model.allow(payment, drawn, tick, @vouched(payment, tick), spent)
}

// Spending doesn't count once a bounce may have caused it.
fn History.is_let_off(self, payment: PaymentId) -> Bool {
  (zone, deadline) = (zone_of(payment.permit), @world.payment(payment).tick + 2)
  @has_bounces(payment.permit)
    or @bounces.any((check, tick) => zone_of(check.permit) == zone and deadline < tick <= @now)
}

// As much of a drawn refund as can be paid.
fn Model.allow(
  self,
  payment: PaymentId,
  drawn: DrawnRefund,
  tick: Int,
  vouched: Int,
  spent: Int,
) -> Paid? {
  var most = most_payable(self, payment, drawn.reason, drawn.home, tick, spent)
  if drawn.reason is :overpaid and not @coins_of(payment).is_empty() { most = max(most, vouched) }

  if most == 0 { return none }
  refund = PaidRefund {
    date: date_of(tick),
    reason: drawn.reason,
    principal: Dollars.units(min(drawn.cents, most)),
    home: drawn.home.map(home => "{home}"),
    despite_spending: true,
  }

  Paid { payment, tick, refund, most, home: drawn.home }
}

// Call this at the end of each tick.
fn Model.note_kept(edit self, tick: Int) {
  for edit coin in @coins {
    if coin.is_in_time(tick) { coin.was_kept = coin.is_kept() }
  }
}

// Works out what a report adds to the history: the spending, and the debts.
fn Model.close(edit self, world: World, bounces: Bounces, now: Tick) {
  @spend_all(world, now)
  @mark_spare()
  for permit in 0..3 {
    for check in world.oldest_first(permit) {
      if has_bounced(bounces, check, now) { @recover(world, check) }
    }
  }
}

// Each cent that went back as overpaid from a bounced check takes its payer's oldest overpaid coin,
// or else is owed back.
fn Model.recover(edit self, world: World, check: PaymentId) {
  (permit, is_by_bank) = (check.permit, world.payment(check).is_by_bank)
  var cents = @paid
    .filter(paid => paid.payment == check and paid.refund.reason is :overpaid)
    .sum(paid => paid.refund.principal.units)
  for edit coin in @coins {
    is_payers =
      coin.payment.permit == permit and world.payment(coin.payment).is_by_bank == is_by_bank
    if cents == 0 or not is_payers or not coin.is_overpaid() or coin.is_taken_off { continue }
    coin.is_taken_off = true
    cents -= 1
  }

  if cents == 0 { return }
  payer = if is_by_bank { "bank" } else { "builder {permit}" }
  @owed_back.push(OwedBack {
    permit: "{permit}",
    payment: "{check.number}",
    payer,
    amount: Dollars.units(cents),
  })
}

// A house that has more coins than its fee is shown without the newest.
fn Model.mark_spare(edit self) {
  for house in copy @houses {
    for _ in house.charges.size..@coins.count(coin => coin.pays_for(house)) {
      at = @coins.find_last_where(coin => coin.pays_for(house) and not coin.is_spare)
      @coins[at else panic("it has too many")].is_spare = true
    }
  }
}
