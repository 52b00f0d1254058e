// Compares the library with a slow model that follows each cent by itself.
import ./balances { Balance }
import ./helpers { record, refusal }
import ./impact_fees { reconcile }
import ./money { Dollars }
import ./owed_back { OwedBack }
import ./permits { Adjustment }
import ./problems { Problem, Reason }
import ./receipts { Ground }
import ./records { PaidRefund, Records }
import ./refunds { Refund }
import ./replats { Replat }
import ./reports { AtRisk, Match, Report }
import ./shares { Part }
import ./spending { Shortfall, Uncovered }
import ./worlds { Bounces, Cents, DrawnBounce, DrawnExpense, DrawnHome, DrawnPlan, OneOfEight }
import ./worlds { DrawnPayment, OneOfThree, PaymentId, Tick, World, buyer, date_of }
import ./worlds { interest_percent, with_bounces, without_bounced, zone_of }

// A coin that went back unspent stays with its home until that's removed, and still pays for it.
data Coin {
  payment: PaymentId,
  tick: Int,
  named: List<Int>?,  // The homes that its payment names.
  home: Int? = none,
  is_spent: Bool = false,
  is_returned: Bool = false,
  was_kept: Bool = false,  // On its deadline.
  is_spare: Bool = false,
  is_taken_off: Bool = false,  // It's overpaid, and pays off a cent of a bounced check's refund.
  returned_for: Int? = none,   // Its home when it went back.
}

// The district pays back up to this many cents of one of the world's payments, this many ticks
// after it was made, even if they were spent. Unspent money may be for one home.
data DrawnRefund {
  payment: OneOfEight,
  wait: Tick,
  reason: Ground,
  cents: Cents,
  home: OneOfThree?,
}

// `most` is all that could have been paid back instead.
data Paid { payment: PaymentId, tick: Int, refund: PaidRefund, most: Int, home: Int? }

// One cent of a fee, which took the home's price up to `price` at this tick's rates.
data Charge { tick: Int, price: Int }

data House {
  permit: Int,
  home: Int,
  design: DrawnHome,
  charges: List<Charge> = [],
  remembered: (DrawnHome, List<Charge>)? = none,  // From just before it was made cheaper.
}

// A coin joined a home. `was_overpaid` says whether its payment could have had a refund by then.
data Use { payment: PaymentId, home: Int, was_overpaid: Bool }

// How many of a payment's coins were overpaid at some time, and how many have gone back since.
data Surplus { payment: PaymentId, cents: Int, paid_since: Int = 0 }

data Model {
  is_all_payers: Bool,
  permitted: List<Int> = [],
  houses: List<House> = [],
  coins: List<Coin> = [],
  // The homes that its coins have ever joined, in order.
  joined: Map<PaymentId, List<Int>> = Map(),
  uses: List<Use> = [],
  surpluses: List<Surplus> = [],
  extra_charges: List<Adjustment> = [],
  reductions: List<Adjustment> = [],
  paid: List<Paid> = [],
  matches: List<Match> = [],
  uncovered: List<Uncovered> = [],
  owed_back: List<OwedBack> = [],
  refused: List<PaymentId> = [],  // The payments that had a refund which it would have refused.
  is_undone: Bool = false,        // A bounce took away money that had gone back unspent.
}

fn Coin.pays_for(self, house: House) -> Bool {
  @payment.permit == house.permit and @home == house.home
}

fn Coin.is_in_time(self, tick: Int) -> Bool { @tick <= tick <= @tick + 2 }

fn Coin.is_overpaid(self) -> Bool { @home is none and not @is_returned }
fn Coin.is_kept(self) -> Bool { @home is not none and not @is_returned }
fn Coin.is_idle(self) -> Bool { @is_kept() and not @is_spent }
fn Coin.is_held(self, tick: Int) -> Bool { @is_idle() and @is_in_time(tick) }

fn Model.coins_of(self, payment: PaymentId) -> List<Coin> {
  @coins.filter(coin => coin.payment == payment)
}

fn House.unpaid(self, coins: [Coin]) -> Int {
  max(0, @charges.size - coins.count(coin => coin.pays_for(self)))
}

fn House.redesign(edit self, design: DrawnHome, tick: Int) {
  if design == @design { return }
  if @remembered.take() is some((earlier, charges)) {
    @design = earlier
    @charges = charges
  }

  zone = zone_of(@permit)
  (before, after) = (@design.price(zone, tick), design.price(zone, tick))
  if after < before and design.area > 0 { @remembered = (@design, @charges) }
  for price in before + 1..after + 1 { @charges.push(Charge { tick, price }) }
  @design = design

  // A cheaper design gives up the newest cents, until it comes down to its own price.
  while after < before {
    newest = @charges.last() else break
    excess = newest.price - design.price(zone, newest.tick)
    if excess > 0 { _ = @charges.pop() }
    if excess <= 1 { break }
  }
}

fn Model.amend(edit self, plan: DrawnPlan) {
  permit = plan.permit
  for home in 0..3 {
    is_there =
      @houses.any(house => (house.permit, house.home) == (permit, home) and house.design.area > 0)
    if plan.home(home).area > 0 and not is_there {
      @houses.retain(house => (house.permit, house.home) != (permit, home))
      @houses.push(House { permit, home, design: DrawnHome { kind: :house, area: 0 } })
    }
  }

  for edit house in @houses {
    if house.permit != permit { continue }
    before = house.charges.size
    house.redesign(plan.home(house.home), plan.tick)
    change = house.charges.size - before
    if change == 0 or not @permitted.has(permit) { continue }
    edit list = if change > 0 { @extra_charges } else { @reductions }
    list.push(Adjustment {
      permit: "{permit}",
      date: date_of(plan.tick),
      home: "{house.home}",
      amount: Dollars.units(change.abs()),
    })
  }

  @permitted.push_unique(permit)
  @settle(plan.tick)
}

// Each house gives up its newest coins if it keeps too many. Then each overpaid coin looks for a
// house that has too few, with the marked ones first, and otherwise the oldest.
fn Model.settle(edit self, tick: Int) {
  for house in copy @houses {
    while @coins.count(coin => coin.pays_for(house) and coin.is_kept()) > house.charges.size {
      at = @coins.find_last_where(coin => coin.pays_for(house) and coin.is_kept())
        else panic("it has too many")
      @forget_use(@coins[at].payment, house.home)
      @coins[at].home = none
    }

    for edit coin in @coins {
      if coin.pays_for(house) and house.design.area == 0 { coin.home = none }
    }
  }

  for is_marked in [true, false] {
    for at in 0..@coins.size {
      if (@coins[at].named is not none) == is_marked { @find_home(at, tick) }
    }
  }

  overpaid = @coins.filter(coin => coin.is_overpaid()).map(coin => coin.payment)
  for run in overpaid.chunks_by(payment => payment) {
    @surpluses.push(Surplus { payment: run[0], cents: run.size })
  }
}

// The permit's homes that are short of coins, in the order in which they joined it.
fn Model.owing(self, permit: Int) -> List<Int> {
  @houses
    .filter(house => house.permit == permit and house.unpaid(@coins) > 0)
    .map(house => house.home)
}

fn Model.find_home(edit self, at: Int, tick: Int) {
  coin = @coins[at]
  if not coin.is_overpaid() or not coin.is_in_time(tick) { return }
  owing = @owing(coin.payment.permit)
  home = (coin.named else owing).first_where(each => owing.has(each)) else return
  @join(at, home)
}

fn Model.join(edit self, at: Int, home: Int) {
  @coins[at].home = home
  payment = @coins[at].payment
  @joined.get_or_insert(payment, []).push_unique(home)
  @uses.push(Use { payment, home, was_overpaid: @refundable(payment) > 0 })
}

// A marked coin that finds no home takes the place of the newest unmarked one in its homes, so long
// as the other homes have room for all that are put out.
fn Model.collect(edit self, coin: Coin, cents: Int) {
  @coins.grow_by(cents, coin)
  arrived = @coins.size - cents
  for at in arrived..@coins.size { @find_home(at, coin.tick) }

  permit = coin.payment.permit
  var room = @houses.filter(house => house.permit == permit).sum(house => house.unpaid(@coins))
  for at in arrived..@coins.size {
    for home in coin.named else [] {
      if room == 0 or not @coins[at].is_overpaid() { break }
      other = @coins.find_last_where(
        each => (each.payment.permit, each.home) == (permit, home)
          and each.named is none
          and each.is_in_time(coin.tick)
      ) else continue
      @forget_use(@coins[other].payment, home)
      @coins[other].home = none
      @join(at, home)
      room -= 1
    }
  }

  @settle(coin.tick)
}

fn Model.forget_use(edit self, payment: PaymentId, home: Int) {
  at = @uses.find_last_where(each => (each.payment, each.home) == (payment, home))
  _ = @uses.remove(at else panic("the coin joined this home"))
}

fn Model.refundable(self, payment: PaymentId) -> Int {
  own = @surpluses.filter(each => each.payment == payment)
  max(0, own.map(each => each.cents - each.paid_since).max() else 0)
}

// Frees the payment's coin that last paid a charge, if there's one that's still there to pay back.
fn Model.take_back(edit self, payment: PaymentId, is_vouched: Bool) -> Bool {
  for use in reverse copy @uses {
    if use.payment != payment { continue }

    // Only a coin that has gone back unspent can put an overpaid refund out of reach.
    if not is_vouched
        and not use.was_overpaid
        and @coins_of(payment).any(coin => coin.returned_for is not none) {
      break
    }

    at = @coins.find_last_where(
      coin => (coin.payment, coin.home) == (payment, use.home) and coin.is_kept()
    ) else continue
    @coins[at].home = none
    @forget_use(payment, use.home)
    return true
  }

  false
}

// Makes as many as it can of these cents of a payment overpaid again, and returns how many are.
fn Model.gather(edit self, payment: PaymentId, cents: Int, is_vouched: Bool = false) -> Int {
  var found = min(cents, @coins_of(payment).count(coin => coin.is_overpaid()))
  while found < cents and @take_back(payment, is_vouched) { found += 1 }
  found
}

fn Model.spend(edit self, expense: DrawnExpense, is_ruled_out: Bool) {
  (project, date) = ("{expense.project}", date_of(expense.tick))
  var used = List<PaymentId>()
  for edit coin in @coins {
    if is_ruled_out or used.size == expense.cents { break }
    if zone_of(coin.payment.permit) == zone_of(expense.project) and coin.is_held(expense.tick) {
      coin.is_spent = true
      used.push(coin.payment)
    }
  }

  for run in used.chunks_by(id => id) {
    (permit, payment) = ("{run[0].permit}", "{run[0].number}")
    @matches.push(Match { project, date, permit, payment, amount: Dollars.units(run.size) })
  }

  if is_ruled_out or used.size < expense.cents {
    reason = if is_ruled_out { Shortfall.ruled_ineligible } else { :no_fees }
    amount = Dollars.units(expense.cents - used.size)
    @uncovered.push(Uncovered { project, date, amount, reason })
  }
}

// The home that each of a payment's coins is kept for, or went back for.
fn Model.stakes(self, payment: PaymentId) -> List<Int> {
  @coins_of(payment)
    .filter_map(coin => if coin.is_returned { coin.returned_for } else { coin.home })
}

// One home's part of a payment's unspent cents.
data Portion { home: Int, cents: Int }

// Shares out some of a payment's cents among its homes, along with those that have gone back, by
// how many coins each has. The odd cents go one at a time to the home that's furthest below its
// exact share. If a home has had too many back, the others take turns to give one up.
fn Model.share_out(self, payment: PaymentId, cents: Int) -> List<Portion> {
  if cents == 0 { return [] }
  (coins, stakes) = (@coins_of(payment), @stakes(payment))
  homes = @joined[payment]

  returned = homes.map(home => coins.count(coin => coin.returned_for == home))
  unspent = cents + returned.sum()
  exact = homes.map(home => unspent * stakes.count(each => each == home))
  var shares = exact.map(share => share / stakes.size)
  while shares.sum() < unspent {
    behind = List.filled_by(homes.size, at => exact[at] - shares[at] * stakes.size)
    shares[behind.find_where(gap => behind.all(other => other <= gap)) else panic("one is")] += 1
  }

  var owed = List.filled_by(homes.size, at => max(0, shares[at] - returned[at])), turn = 0
  while owed.sum() > cents {
    turn = (turn - 1).floor_mod(homes.size)
    if owed[turn] > 0 { owed[turn] -= 1 }
  }

  List.filled_by(homes.size, at => Portion { home: homes[at], cents: owed[at] })
}

// How many of a payment's cents that were overpaid are still there to pay back.
fn Model.traced(self, payment: PaymentId) -> Int {
  var trial = copy self
  trial.gather(payment, @refundable(payment))
}

// How many of a payment's cents are spent, if each payment has the coins that it had on its
// deadline.
fn Model.spent_in_time(self, world: World, payment: PaymentId, now: Tick) -> Int {
  coins =
    @coins.filter(coin => coin.was_kept).map(coin => Coin { ..coin, home: 0, is_returned: false })
  var trial = Model { is_all_payers: @is_all_payers, coins }
  trial.spend_all(world, now)
  trial.coins_of(payment).count(coin => coin.is_spent)
}

fn Model.spend_all(edit self, world: World, now: Tick) {
  in_order = world.expenses.sorted_by(each => (zone_of(each.project), each.tick, each.project))
  for expense in in_order.filter(each => each.tick <= now) {
    @spend(expense, world.rulings[expense.project] is some(ruled) and ruled <= now)
  }
}

// Makes the coins that last paid a charge overpaid again, even those that went back unspent, and
// returns how many those were.
fn Model.swap(edit self, payment: PaymentId, cents: Int) -> Int {
  var moved = 0
  for _ in @coins_of(payment).count(coin => coin.is_overpaid())..cents {
    home = @uses.last_where(use => use.payment == payment)?.home
      else panic("it has paid that many charges")
    at = @coins.find_last_where(
      coin => (coin.payment, coin.home) == (payment, home) and coin.is_kept()
    )
      else @coins.find_last_where(coin => (coin.payment, coin.returned_for) == (payment, home))
      else panic("a coin joined this home")
    if @coins[at].is_returned { moved += 1 }
    @coins[at] = Coin { ..@coins[at], home: none, is_returned: false, returned_for: none }
    @forget_use(payment, home)
  }

  moved
}

// How many more cents a payment could pay back, if this many count as spent.
fn Model.most(
  self,
  payment: PaymentId,
  reason: Ground,
  home: Int?,
  tick: Int,
  spent: Int = 0,
) -> Int {
  match reason {
    :overpaid => {
      traced = @traced(payment)
      owed = @coins_of(payment).count(coin => not coin.is_returned) - spent
      if @is_all_payers { max(traced, min(owed, @refundable(payment))) } else { traced }
    }
    :unspent => @coins_of(payment).count(
      coin => coin.is_kept() and not coin.is_in_time(tick) and (home is none or coin.home == home)
    )
  }
}

// Pays a refund, unless it or one of its payment's earlier ones would be refused.
fn Model.try_paying(edit self, paid: Paid) {
  most = @most(paid.payment, paid.refund.reason, paid.home, paid.tick)
  if paid.refund.principal.units > most { @refused.push(paid.payment) }
  if not @refused.has(paid.payment) { @pay_back(paid) }
}

// As much of a drawn refund as can be paid.
fn Model.allow(
  self,
  payment: PaymentId,
  drawn: DrawnRefund,
  tick: Int,
  vouched: Int,
  spent: Int,
) -> Paid? {
  var most = @most(payment, drawn.reason, drawn.home, tick, spent)
  if drawn.reason is :overpaid and not @coins_of(payment).is_empty() { most = max(most, vouched) }

  if most == 0 { return none }
  refund = PaidRefund {
    date: date_of(tick),
    reason: drawn.reason,
    principal: Dollars.units(min(drawn.cents, most)),
    home: drawn.home.map(home => "{home}"),
    despite_spending: true,
  }

  Paid { payment, tick, refund, most, home: drawn.home }
}

fn Model.pay_back(edit self, paid: Paid, vouched: Int = 0, carried_over: CarriedOver? = none) {
  (payment, cents) = (paid.payment, paid.refund.principal.units)
  var moved = 0
  if paid.refund.reason is :overpaid {
    if @is_all_payers and cents > @traced(payment) { moved = @swap(payment, cents) }
    if @gather(payment, cents, cents <= vouched) < cents {
      panic("no bounce undoes an overpaid refund")
    }

    for edit surplus in @surpluses {
      if surplus.payment == payment { surplus.paid_since += cents }
    }

    if @refundable(payment) == 0 {
      for edit use in @uses {
        if use.payment == payment { use.was_overpaid = false }
      }
    }
  } else if cents > @most(payment, :unspent, paid.home, paid.tick) {
    @is_undone = true
    return
  } else if carried_over is some(carried) {
    if carried.cents > 0 and carried.bounce <= paid.tick { @place_carried_over(payment) }
  }

  if paid.refund.reason is :overpaid {
    @return_coins(payment, none, cents)
    @return_to_all(payment, moved)
  } else if paid.home is some(home) {
    @return_coins(payment, home, cents)
  } else {
    @return_to_all(payment, cents)
  }

  @settle(paid.tick)
}

fn Model.return_to_all(edit self, payment: PaymentId, cents: Int) {
  for portion in @share_out(payment, cents) { @return_coins(payment, portion.home, portion.cents) }
}

// The coins are overpaid if there's no home.
fn Model.return_coins(edit self, payment: PaymentId, home: Int?, cents: Int) {
  for _ in 0..cents {
    at = @coins.find_last_where(
      coin => (coin.payment, coin.home) == (payment, home) and not coin.is_returned
    ) else panic("it has that many")
    @coins[at].is_returned = true
    @coins[at].returned_for = home
  }
}

// How many of a payment's cents have gone back as overpaid, or still could.
fn Model.overpaid_limit(self, payment: PaymentId) -> Int {
  gone = @coins_of(payment).count(coin => coin.is_returned and coin.returned_for is none)
  gone + @most(payment, :overpaid, none, 0)
}

// After a bounce, the cents that may still go back as overpaid are the last that joined a home.
fn Model.place_carried_over(edit self, payment: PaymentId) {
  coins = @coins_of(payment)
  var left = @refundable(payment) - coins.count(coin => coin.is_overpaid())
  var kept = coins.filter(coin => coin.is_kept()).filter_map(coin => coin.home)
  for at in reverse 0..@uses.size {
    edit use = @uses[at]
    if use.payment != payment { continue }
    if left <= 0 {
      use.was_overpaid = false
    } else if kept.find(use.home) is some(found) {
      _ = kept.remove(found)
      left -= 1
    }
  }
}

// The first paid refund that names no home, though several owners share its payment and are owed
// more.
fn Model.first_unclear(self, world: World, now: Tick) -> Paid? {
  unclear = @paid.filter(paid => {
    world.unspent_goes_to is :owner
      and paid.refund.reason is :unspent
      and paid.refund.home is none
      and paid.refund.principal > 0
      and Set.of(@stakes(paid.payment)).size > 1
      and @refunds(world, paid.payment, now).any(refund => refund.reason is :unspent)
  })

  unclear.min_by(
    paid => (paid.payment.permit, world.payment(paid.payment).tick, paid.payment.number)
  )
}

fn Paid.problem(self, reason: Reason) -> Problem {
  PaymentId { permit, number } = @payment
  Problem { place: "permit {permit}, payment {number}, refund of {@refund.date}", reason }
}

// The days from each tick to the next.
const days_in_tick = [182, 184, 181, 184, 181, 184, 181, 184, 182]

fn Model.refunds(self, world: World, payment: PaymentId, now: Tick) -> List<Refund> {
  (permit, drawn) = (payment.permit, world.payment(payment))
  coins = @coins_of(payment)
  unspent = coins.count(coin => coin.is_idle() and not coin.is_in_time(now))
  developer = "builder {permit}"
  payer = if drawn.is_by_bank { "bank" } else { developer }

  var owed: List<(Ground, Text?, Text, Int)> = [
    (:overpaid, none, payer, coins.count(coin => coin.is_overpaid() and not coin.is_taken_off)),
  ]
  match world.unspent_goes_to {
    :payer => owed.push((:unspent, none, payer, unspent))
    :owner => for Portion { home, cents } in @share_out(payment, unspent) {
      sold = world.sales[permit][home].filter(tick => 0 < tick <= now).max()
      owed.push((:unspent, "{home}", (sold.map(tick => buyer(home, tick)) else developer), cents))
    }
  }

  owed.filter(((_, _, _, cents)) => cents > 0).map(((reason, home, recipient, cents)) => {
    interest = (cents * interest_percent * days_in_tick[drawn.tick..now].sum() + 18_250) / 36_500
    Refund {
      permit: "{permit}",
      payment: "{payment.number}",
      reason,
      home,
      recipient,
      principal: Dollars.units(cents),
      interest: Dollars.units(interest),
      total: Dollars.units(cents + interest),
    }
  })
}

// The latest bounce in a payment's permit, and the cents that could go back just before it.
data CarriedOver { bounce: Int, cents: Int }

// What bounces leave of the histories before them. The refunds up to `until` are facts.
data Past {
  until: Int = -1,
  paid: List<Paid> = [],
  carried_over: Map<PaymentId, CarriedOver> = Map(),
  plain: List<Int> = [],  // The permits whose refunds are tried with no allowance for bounces.
  is_undone: Bool = false,
}

// History is begun again whenever a check bounces.
fn run_model(world: World, paid_back: [DrawnRefund], now: Tick, bounces: Bounces = Map()) -> Model {
  var past = Past {}
  for tick in 1..=now {
    permits = bounces.keys().filter(check => bounces[check] == tick).map(check => check.permit)
    if permits.is_empty() { continue }
    eve = run_history(world, paid_back, tick - 1, bounces, past)
    past = Past { ..past, until: tick - 1, paid: eve.paid, is_undone: eve.is_undone }
    for permit in permits {
      for payment in world.oldest_first(permit) {
        past.carried_over[payment] = CarriedOver {
          bounce: tick,
          cents: eve.overpaid_limit(payment),
        }
      }
    }
  }

  model = run_history(world, paid_back, now, bounces, past)
  if bounces.is_empty() or not model.is_all_payers { return model }

  // What's carried over can change which homes a payer's refund comes from. It plays no part in a
  // permit whose refunds are all good without it.
  past = Past { ..past, until: now, paid: model.paid, plain: [0, 1, 2], is_undone: model.is_undone }
  plain = run_history(world, paid_back, now, bounces, past)
  if plain.refused.is_empty() { return plain }
  past.plain.retain(permit => plain.refused.all(payment => payment.permit != permit))
  run_history(world, paid_back, now, bounces, past)
}

// One telling of a world's history, up to `now`, in which the checks that have bounced by then were
// never made. `unaware` knows of no bounce, and follows only the permits that have had one.
data History { world: World, bounces: Bounces, now: Tick, past: Past, model: Model, unaware: Model }

fn run_history(
  world: World,
  paid_back: [DrawnRefund],
  now: Tick,
  bounces: Bounces,
  past: Past,
) -> Model {
  empty = Model { is_all_payers: world.unspent_goes_to is :payer }
  model = Model { ..empty, is_undone: past.is_undone }
  var history = History { world, bounces, now, past, model, unaware: empty }
  for tick in 0..=now {
    for permit in 0..3 {
      if world.plan_at(permit, tick) is some(plan) { history.amend(plan) }
      for payment in world.oldest_first(permit) {
        if world.payment(payment).tick == tick { history.collect(payment) }
      }
    }

    for paid in past.paid.filter(each => each.tick == tick) { history.pay_back(paid) }
    for drawn in paid_back.sorted_by(each => each.payment) {
      if history.draw(drawn, tick) is some(paid) { history.pay_back(paid) }
    }

    history.model.note_kept(tick)
  }

  history.model.close(world, bounces, now)
  history.model
}

fn History.has_bounces(self, permit: Int) -> Bool {
  @bounces.any((check, tick) => check.permit == permit and tick <= @now)
}

fn History.amend(edit self, plan: DrawnPlan) {
  @model.amend(plan)
  if @has_bounces(plan.permit) { @unaware.amend(plan) }
}

fn History.collect(edit self, payment: PaymentId) {
  drawn = @world.payment(payment)
  coin = Coin { payment, tick: drawn.tick, named: @world.named_by(drawn) }
  if @has_bounces(payment.permit) { @unaware.collect(coin, drawn.cents) }
  if has_bounced(@bounces, payment, @now) { return }
  if @past.carried_over.get(payment) is some(carried) and not @past.plain.has(payment.permit) {
    @model.surpluses.push(Surplus { payment, cents: carried.cents })
  }

  @model.collect(coin, drawn.cents)
}

// How many cents a payment could pay back as overpaid if no bounce had been entered.
fn History.vouched(self, payment: PaymentId, tick: Int) -> Int {
  if @unaware.refused.has(payment) { 0 } else { @unaware.most(payment, :overpaid, none, tick) }
}

fn History.pay_back(edit self, paid: Paid) {
  payment = paid.payment
  if not has_bounced(@bounces, payment, @now) {
    if @past.plain.has(payment.permit) {
      @model.try_paying(paid)
    } else {
      @model.pay_back(paid, @vouched(payment, paid.tick), @past.carried_over.get(payment))
    }
  }

  @unaware.try_paying(paid)
  @model.paid.push(paid)
}

// As much of a drawn refund as can be paid, if this is its tick and the past hasn't settled it.
fn History.draw(self, drawn: DrawnRefund, tick: Int) -> Paid? {
  made = @world.payments[drawn.payment].tick
  if tick <= @past.until or tick != made + drawn.wait { return none }
  payment = @world.id_of(drawn.payment)
  spent = if @is_let_off(payment) { 0 } else { @model.spent_in_time(@world, payment, tick) }
  @model.allow(payment, drawn, tick, @vouched(payment, tick), spent)
}

// Spending doesn't count once a bounce may have caused it.
fn History.is_let_off(self, payment: PaymentId) -> Bool {
  (zone, deadline) = (zone_of(payment.permit), @world.payment(payment).tick + 2)
  @has_bounces(payment.permit)
    or @bounces.any((check, tick) => zone_of(check.permit) == zone and deadline < tick <= @now)
}

// Call this at the end of each tick.
fn Model.note_kept(edit self, tick: Int) {
  for edit coin in @coins {
    if coin.is_in_time(tick) { coin.was_kept = coin.is_kept() }
  }
}

// Works out what a report adds to the history: the spending, and the debts.
fn Model.close(edit self, world: World, bounces: Bounces, now: Tick) {
  @spend_all(world, now)
  @mark_spare()
  for permit in 0..3 {
    for check in world.oldest_first(permit) {
      if has_bounced(bounces, check, now) { @recover(world, check) }
    }
  }
}

// Each cent that went back as overpaid from a bounced check takes its payer's oldest overpaid coin,
// or else is owed back.
fn Model.recover(edit self, world: World, check: PaymentId) {
  (permit, is_by_bank) = (check.permit, world.payment(check).is_by_bank)
  var cents = @paid
    .filter(paid => paid.payment == check and paid.refund.reason is :overpaid)
    .sum(paid => paid.refund.principal.units)
  for edit coin in @coins {
    is_payers =
      coin.payment.permit == permit and world.payment(coin.payment).is_by_bank == is_by_bank
    if cents == 0 or not is_payers or not coin.is_overpaid() or coin.is_taken_off { continue }
    coin.is_taken_off = true
    cents -= 1
  }

  if cents == 0 { return }
  payer = if is_by_bank { "bank" } else { "builder {permit}" }
  @owed_back.push(OwedBack {
    permit: "{permit}",
    payment: "{check.number}",
    payer,
    amount: Dollars.units(cents),
  })
}

// A house that has more coins than its fee is shown without the newest.
fn Model.mark_spare(edit self) {
  for house in copy @houses {
    for _ in house.charges.size..@coins.count(coin => coin.pays_for(house)) {
      at = @coins.find_last_where(coin => coin.pays_for(house) and not coin.is_spare)
      @coins[at else panic("it has too many")].is_spare = true
    }
  }
}

fn has_bounced(bounces: Bounces, payment: PaymentId, now: Int) -> Bool {
  bounces.get(payment) is some(tick) and tick <= now
}

// What's collected, spent, held and refunded.
fn tally(coins: [Coin], now: Tick) -> List<Int> {
  [
    coins.size,
    coins.count(coin => coin.is_spent),
    coins.count(coin => coin.is_held(now)),
    coins.count(coin => not coin.is_spent and not coin.is_held(now)),
  ]
}

fn pays_for(coins: [Coin]) -> List<Part> {
  [0, 1, 2]
    .map(home => Part {
      home: "{home}",
      amount: Dollars.units(coins.count(coin => coin.home == home and not coin.is_spare)),
    })
    .filter(part => part.amount > 0)
}

fn Balance.cents(self) -> List<Int> {
  [@collected, @spent, @held, @refunded].map(each => each.units)
}

fn records_with(world: World, paid: [Paid]) -> Records {
  var records = world.records()
  for each in paid {
    record(edit records, "{each.payment.permit}", "{each.payment.number}", each.refund)
  }

  records
}

test "a paid refund is refused if it's a cent more than was there" (
  world: World,
  paid_back: [DrawnRefund; 6],
) {
  check_a_cent_more(world, paid_back, Map())
}

test "a refund of a cent too much is refused after checks have bounced, too" (
  world: World,
  paid_back: [DrawnRefund; 12],
  bounces: [DrawnBounce; 3],
) {
  check_a_cent_more(world, paid_back, world.bounces(bounces))
}

fn check_a_cent_more(world: World, paid_back: [DrawnRefund], bounces: Bounces) {
  var paid = run_model(world, paid_back, 7, bounces).paid
  last = paid.pop() else return
  refund = PaidRefund { ..last.refund, principal: Dollars.units(last.most + 1) }
  records = with_bounces(records_with(world, paid + [Paid { ..last, refund }]), bounces)
  model = run_model(world, paid_back, last.tick, bounces)
  if model.is_undone { return }

  // Whatever is accepted without the bounced checks is accepted with them.
  if bounces.any((_, tick) => tick <= last.tick)
      and refusal(without_bounced(records, last.tick), refund.date) is none {
    return
  }

  // A fault in an earlier zone is found first.
  expected = if model.first_unclear(world, last.tick) is some(other)
      and zone_of(other.payment.permit) < zone_of(last.payment.permit) {
    other.problem(:needs_home)
  } else {
    last.problem(:refund_too_large)
  }

  expect refusal(records, refund.date) == expected
}

test "the report agrees with the model" (world: World, paid_back: [DrawnRefund; 6], now: Tick) {
  check_report(world, paid_back, now, Map())
}

test "the report agrees with the model when checks bounce" (
  world: World,
  paid_back: [DrawnRefund; 12],
  bounces: [DrawnBounce; 3],
) {
  for now in 0..8 { check_report(world, paid_back, now, world.bounces(bounces)) }
}

// One permit has all the plans and payments. Three early payments have all the refunds, most of
// them after the deadline, so that overpaid and unspent ones often meet.
test "with many refunds from one payment, the model agrees and a cent more is refused" (
  drawn: World,
  drawn_refunds: [DrawnRefund; 12],
  drawn_bounces: [DrawnBounce?; 2],
) {
  var world = drawn, paid_back = drawn_refunds
  for at, edit plan in world.plans { plan = DrawnPlan { ..plan, permit: 0, tick: at } }
  for at, edit payment in world.payments {
    payment.permit = 0
    if at < 3 {
      payment = DrawnPayment { ..payment, tick: payment.tick % 2, cents: 15 - payment.cents }
    } else if at > 3 {
      payment.cents = 0
    }
  }

  for edit refund in paid_back {
    refund = DrawnRefund {
      ..refund,
      payment: refund.payment % 3,
      wait: 3 + refund.wait % 4,
      cents: 1 + refund.cents % 6,
    }
  }

  bounces = world.bounces(drawn_bounces.filter_map(each => each))
  for now in 3..8 { check_report(world, paid_back, now, bounces) }
  check_a_cent_more(world, paid_back, bounces)
}

fn check_report(world: World, paid_back: [DrawnRefund], now: Tick, bounces: Bounces) {
  // The records have the refunds that will be paid later, too.
  records = with_bounces(records_with(world, run_model(world, paid_back, 7, bounces).paid), bounces)
  model = run_model(world, paid_back, now, bounces)
  if model.is_undone { return }  // The next test has these.
  unclear = model.first_unclear(world, now).map(paid => paid.problem(:needs_home))
  report = reconcile(records, date_of(now)) catch problem {
    expect unclear == problem
    return
  }

  expect unclear is none

  fees = model.houses
    .sorted_by(house => house.permit)
    .map(house => ("{house.permit}", "{house.home}", house.charges.size, house.unpaid(model.coins)))
  expect report.fees.map(fee => (fee.permit, fee.home, fee.amount.units, fee.unpaid.units)) == fees
  expect report.extra_charges == model.extra_charges.sorted_by(change => change.permit[..])
  expect report.reductions == model.reductions.sorted_by(change => change.permit[..])

  expect report.matches == model.matches and report.uncovered == model.uncovered

  var lines = List<(Text, List<Int>, List<Part>)>(), refunds = List<Refund>()
  for permit in 0..3 {
    for payment in world.oldest_first(permit) {
      tick = world.payment(payment).tick
      if tick > now or has_bounced(bounces, payment, now) { continue }
      heading = "{zone_of(permit)} {permit} {payment.number} {date_of(tick)} {date_of(tick + 2)}"
      coins = model.coins_of(payment)
      lines.push((heading, tally(coins, now), pays_for(coins)))
      refunds.append(model.refunds(world, payment, now))
    }
  }

  expect lines == report.payments.map(line => {
    heading = "{line.zone} {line.permit} {line.payment} {line.date} {line.deadline}"
    (heading, line.balance.cents(), line.pays_for)
  })

  expect report.refunds == refunds and report.refunds_total == refunds.sum(refund => refund.total)

  expect report.owed_back == model.owed_back

  var risks = List<AtRisk>()
  expect report.zones.map(line => line.zone) == ["0", "1"]
  for zone in 0..2 {
    coins = model.coins.filter(coin => zone_of(coin.payment.permit) == zone)
    expect report.zones[zone].balance.cents() == tally(coins, now)

    held = coins.filter(coin => coin.is_held(now))
    oldest = held.first() else continue
    risks.push(AtRisk {
      zone: "{zone}",
      deadline: date_of(oldest.tick + 2),
      days_left: days_in_tick[now..oldest.tick + 2].sum(),
      amount: Dollars.units(held.count(coin => coin.tick == oldest.tick)),
    })
  }

  expect report.at_risk == risks.sorted_by(risk => risk.deadline)
}

test "a report is as if a check had never bounced, and then as if it had never been made" (
  world: World,
  paid_back: [DrawnRefund; 12],
  drawn: [DrawnBounce; 3],
  is_paid_regardless: Bool,
) {
  bounces = world.bounces(drawn)
  paid = run_model(world, paid_back, 7, if is_paid_regardless { Map() } else { bounces }).paid
  records = with_bounces(records_with(world, paid), bounces)
  for now in 0..8 {
    plain = without_bounced(records, now)
    if refusal(plain, date_of(now)) is some(problem) {
      // Only an overpaid refund is let off, and only by a bounce in its own permit.
      is_let_off = paid.any(each => {
        each.refund.reason is :overpaid
          and problem == each.problem(:refund_too_large)
          and bounces.any((check, tick) => check.permit == each.payment.permit and tick <= now)
      })

      expect is_let_off or refusal(records, date_of(now)) is not none
    } else {
      debts = paid.filter(each => {
        each.refund.reason is :overpaid
          and each.tick <= now
          and has_bounced(bounces, each.payment, now)
      })

      debtors = debts.map(each => {
        permit = records.permits["{each.payment.permit}"]
        (
          "{each.payment.permit}",
          permit.payments["{each.payment.number}"].payer else permit.developer,
        )
      })

      expect without_debts(reconcile(records, date_of(now)), debtors)
        == without_debts(reconcile(plain, date_of(now)), debtors)
    }
  }
}

test "entering bounces never gets an overpaid refund refused" (
  world: World,
  paid_back: [DrawnRefund; 12],
  bounces: [DrawnBounce; 3],
) {
  paid = run_model(world, paid_back, 7).paid
  records = with_bounces(records_with(world, paid), world.bounces(bounces))
  for now in 0..8 {
    problem = refusal(records, date_of(now))
    expect problem is none or paid.any(each => {
      each.refund.reason is :unspent and problem == problem.map(found => each.problem(found.reason))
    })
  }
}

// Leaves out what these payers owe back on these permits, and their overpaid refunds there.
fn without_debts(take report: Report, debtors: [(Text, Text)]) -> Report {
  for refund in report.refunds {
    if refund.reason is :overpaid and debtors.has((refund.permit, refund.recipient)) {
      report.refunds_total -= refund.total
    }
  }

  report.refunds.retain(
    each => each.reason is :unspent or not debtors.has((each.permit, each.recipient))
  )
  report.owed_back.retain(debt => not debtors.has((debt.permit, debt.payer)))
  report
}

test "renumbering homes changes only the ids that are shown" (
  world: World,
  paid_back: [DrawnRefund; 6],
  is_despite_spending: Bool,
  replat: Replat,
) {
  var paid = run_model(world, paid_back, 7).paid
  for edit each in paid { each.refund.despite_spending = is_despite_spending }
  plain = records_with(world, paid)
  renumbered = replat.records(plain)
  for now in 0..8 {
    expect refusal(renumbered, date_of(now)) == refusal(plain, date_of(now))
    report = reconcile(plain, date_of(now)) catch _ { continue }
    expect reconcile(renumbered, date_of(now)) == replat.report(plain, report, now)
  }
}
