// A slow model of a district, which follows each cent by itself through plans, payments and
// spending. It shares no logic with the library.
import ../money { Dollars }
import ../owed_back { OwedBack }
import ../permits { Adjustment }
import ../problems { Problem, Reason }
import ../records { PaidRefund }
import ../reports { Match }
import ../spending { Shortfall, Uncovered }
import ../worlds { DrawnExpense, DrawnHome, DrawnPlan, PaymentId, Tick, World, date_of, zone_of }

// A coin that went back unspent stays with its home until that's removed, and still pays for it.
pub data Coin {
  payment: PaymentId,
  tick: Int,
  named: List<Int>?,  // The homes that its payment names.
  home: Int? = none,
  is_spent: Bool = false,
  is_returned: Bool = false,
  was_kept: Bool = false,  // On its deadline.
  is_spare: Bool = false,
  is_taken_off: Bool = false,  // It's overpaid, and pays off a cent of a bounced check's refund.
  returned_for: Int? = none,   // Its home when it went back.
}

// `most` is all that could have been paid back instead.
pub data Paid { payment: PaymentId, tick: Int, refund: PaidRefund, most: Int, home: Int? }

pub fn Paid.problem(self, reason: Reason) -> Problem {
  PaymentId { permit, number } = @payment
  Problem { place: "permit {permit}, payment {number}, refund of {@refund.date}", reason }
}

// One cent of a fee, which took the home's price up to `price` at this tick's rates.
pub data Charge { tick: Int, price: Int }

pub data House {
  permit: Int,
  home: Int,
  design: DrawnHome,
  charges: List<Charge> = [],
  remembered: (DrawnHome, List<Charge>)? = none,  // From just before it was made cheaper.
}

// A coin joined a home. `was_overpaid` says whether its payment could have had a refund by then.
pub data Use { payment: PaymentId, home: Int, was_overpaid: Bool }

// How many of a payment's coins were overpaid at some time, and how many have gone back since.
pub data Surplus { payment: PaymentId, cents: Int, paid_since: Int = 0 }

pub data Model {
  is_all_payers: Bool,
  permitted: List<Int> = [],
  houses: List<House> = [],
  coins: List<Coin> = [],

  // The homes that each payment's coins have ever joined, in order.
  joined: Map<PaymentId, List<Int>> = Map(),
  uses: List<Use> = [],
  surpluses: List<Surplus> = [],
  extra_charges: List<Adjustment> = [],
  reductions: List<Adjustment> = [],
  paid: List<Paid> = [],
  matches: List<Match> = [],
  uncovered: List<Uncovered> = [],
  owed_back: List<OwedBack> = [],
  refused: List<PaymentId> = [],  // The payments that had a refund which it would have refused.
  is_undone: Bool = false,        // A bounce took away money that had gone back unspent.
}

pub fn Coin.pays_for(self, house: House) -> Bool {
  @payment.permit == house.permit and @home == house.home
}

pub fn Coin.is_in_time(self, tick: Int) -> Bool { @tick <= tick <= @tick + 2 }

pub fn Coin.is_overpaid(self) -> Bool { @home is none and not @is_returned }
pub fn Coin.is_kept(self) -> Bool { @home is not none and not @is_returned }
pub fn Coin.is_idle(self) -> Bool { @is_kept() and not @is_spent }
pub fn Coin.is_held(self, tick: Int) -> Bool { @is_idle() and @is_in_time(tick) }

pub fn Model.coins_of(self, payment: PaymentId) -> List<Coin> {
  @coins.filter(coin => coin.payment == payment)
}

pub fn House.unpaid(self, coins: [Coin]) -> Int {
  max(0, @charges.size - coins.count(coin => coin.pays_for(self)))
}

fn House.redesign(edit self, design: DrawnHome, tick: Int) {
  if design == @design { return }
  if @remembered.take() is some((earlier, charges)) {
    @design = earlier
    @charges = charges
  }

  zone = zone_of(@permit)
  (before, after) = (@design.price(zone, tick), design.price(zone, tick))
  if after < before and design.area > 0 { @remembered = (@design, @charges) }
  for price in before + 1..after + 1 { @charges.push(Charge { tick, price }) }
  @design = design

  // A cheaper design gives up the newest cents, until it comes down to its own price.
  while after < before {
    newest = @charges.last() else break
    excess = newest.price - design.price(zone, newest.tick)
    if excess > 0 { _ = @charges.pop() }
    if excess <= 1 { break }
  }
}

pub fn Model.amend(edit self, plan: DrawnPlan) {
  permit = plan.permit
  for home in 0..3 {
    is_there =
      @houses.any(house => (house.permit, house.home) == (permit, home) and house.design.area > 0)
    if plan.home(home).area > 0 and not is_there {
      @houses.retain(house => (house.permit, house.home) != (permit, home))
      @houses.push(House { permit, home, design: DrawnHome { kind: :house, area: 0 } })
    }
  }

  for edit house in @houses {
    if house.permit != permit { continue }
    before = house.charges.size
    house.redesign(plan.home(house.home), plan.tick)
    change = house.charges.size - before
    if change == 0 or not @permitted.has(permit) { continue }
    edit list = if change > 0 { @extra_charges } else { @reductions }
    list.push(Adjustment {
      permit: "{permit}",
      date: date_of(plan.tick),
      home: "{house.home}",
      amount: Dollars.units(change.abs()),
    })
  }

  @permitted.push_unique(permit)
  @settle(plan.tick)
}

// Each house gives up its newest coins if it keeps too many. Then each overpaid coin looks for a
// house that has too few, with the marked ones first, and otherwise the oldest.
pub fn Model.settle(edit self, tick: Int) {
  for house in copy @houses {
    while @coins.count(coin => coin.pays_for(house) and coin.is_kept()) > house.charges.size {
      at = @coins.find_last_where(coin => coin.pays_for(house) and coin.is_kept())
        else panic("it has too many")
      @forget_use(@coins[at].payment, house.home)
      @coins[at].home = none
    }

    for edit coin in @coins {
      if coin.pays_for(house) and house.design.area == 0 { coin.home = none }
    }
  }

  for is_marked in [true, false] {
    for at in 0..@coins.size {
      if (@coins[at].named is not none) == is_marked { @find_home(at, tick) }
    }
  }

  overpaid = @coins.filter(coin => coin.is_overpaid()).map(coin => coin.payment)
  for run in overpaid.chunks_by(payment => payment) {
    @surpluses.push(Surplus { payment: run[0], cents: run.size })
  }
}

// The permit's homes that are short of coins, in the order in which they joined it.
fn Model.owing(self, permit: Int) -> List<Int> {
  @houses
    .filter(house => house.permit == permit and house.unpaid(@coins) > 0)
    .map(house => house.home)
}

fn Model.find_home(edit self, at: Int, tick: Int) {
  coin = @coins[at]
  if not coin.is_overpaid() or not coin.is_in_time(tick) { return }
  owing = @owing(coin.payment.permit)
  home = (coin.named else owing).first_where(each => owing.has(each)) else return
  @join(at, home)
}

fn Model.join(edit self, at: Int, home: Int) {
  @coins[at].home = home
  payment = @coins[at].payment
  @joined.get_or_insert(payment, []).push_unique(home)
  @uses.push(Use { payment, home, was_overpaid: @refundable(payment) > 0 })
}

// A marked coin that finds no home takes the place of the newest unmarked one in its homes, so long
// as the other homes have room for all that are put out.
pub fn Model.collect(edit self, coin: Coin, cents: Int) {
  @coins.grow_by(cents, coin)
  arrived = @coins.size - cents
  for at in arrived..@coins.size { @find_home(at, coin.tick) }

  permit = coin.payment.permit
  var room = @houses.filter(house => house.permit == permit).sum(house => house.unpaid(@coins))
  for at in arrived..@coins.size {
    for home in coin.named else [] {
      if room == 0 or not @coins[at].is_overpaid() { break }
      other = @coins.find_last_where(
        each => (each.payment.permit, each.home) == (permit, home)
          and each.named is none
          and each.is_in_time(coin.tick)
      ) else continue
      @forget_use(@coins[other].payment, home)
      @coins[other].home = none
      @join(at, home)
      room -= 1
    }
  }

  @settle(coin.tick)
}

pub fn Model.forget_use(edit self, payment: PaymentId, home: Int) {
  at = @uses.find_last_where(each => (each.payment, each.home) == (payment, home))
  _ = @uses.remove(at else panic("the coin joined this home"))
}

pub fn Model.refundable(self, payment: PaymentId) -> Int {
  own = @surpluses.filter(each => each.payment == payment)
  max(0, own.map(each => each.cents - each.paid_since).max() else 0)
}

fn Model.spend(edit self, expense: DrawnExpense, is_ruled_out: Bool) {
  (project, date) = ("{expense.project}", date_of(expense.tick))
  var used = List<PaymentId>()
  for edit coin in @coins {
    if is_ruled_out or used.size == expense.cents { break }
    if zone_of(coin.payment.permit) == zone_of(expense.project) and coin.is_held(expense.tick) {
      coin.is_spent = true
      used.push(coin.payment)
    }
  }

  for run in used.chunks_by(id => id) {
    (permit, payment) = ("{run[0].permit}", "{run[0].number}")
    @matches.push(Match { project, date, permit, payment, amount: Dollars.units(run.size) })
  }

  if is_ruled_out or used.size < expense.cents {
    reason = if is_ruled_out { Shortfall.ruled_ineligible } else { :no_fees }
    amount = Dollars.units(expense.cents - used.size)
    @uncovered.push(Uncovered { project, date, amount, reason })
  }
}

pub fn Model.spend_all(edit self, world: World, now: Tick) {
  in_order = world.expenses.sorted_by(each => (zone_of(each.project), each.tick, each.project))
  for expense in in_order.filter(each => each.tick <= now) {
    @spend(expense, world.rulings[expense.project] is some(ruled) and ruled <= now)
  }
}

// How many of a payment's cents are spent, if each payment has the coins that it had on its
// deadline.
pub fn Model.spent_in_time(self, world: World, payment: PaymentId, now: Tick) -> Int {
  coins =
    @coins.filter(coin => coin.was_kept).map(coin => Coin { ..coin, home: 0, is_returned: false })
  var trial = Model { is_all_payers: @is_all_payers, coins }
  trial.spend_all(world, now)
  trial.coins_of(payment).count(coin => coin.is_spent)
}

// The home that each of a payment's coins is kept for, or went back for.
pub fn Model.stakes(self, payment: PaymentId) -> List<Int> {
  @coins_of(payment)
    .filter_map(coin => if coin.is_returned { coin.returned_for } else { coin.home })
}

// One home's part of a payment's unspent cents.
pub data Portion { home: Int, cents: Int }

// Shares out some of a payment's cents among its homes, along with those that have gone back, by
// how many coins each has. The odd cents go one at a time to the home that's furthest below its
// exact share. If a home has had too many back, the others take turns to give one up.
pub fn Model.share_out(self, payment: PaymentId, cents: Int) -> List<Portion> {
  if cents == 0 { return [] }
  (coins, stakes) = (@coins_of(payment), @stakes(payment))
  homes = @joined[payment]

  returned = homes.map(home => coins.count(coin => coin.returned_for == home))
  unspent = cents + returned.sum()
  exact = homes.map(home => unspent * stakes.count(each => each == home))
  var shares = exact.map(share => share / stakes.size)
  while shares.sum() < unspent {
    behind = List.filled_by(homes.size, at => exact[at] - shares[at] * stakes.size)
    shares[behind.find_where(gap => behind.all(other => other <= gap)) else panic("one is")] += 1
  }

  var owed = List.filled_by(homes.size, at => max(0, shares[at] - returned[at])), turn = 0
  while owed.sum() > cents {
    turn = (turn - 1).floor_mod(homes.size)
    if owed[turn] > 0 { owed[turn] -= 1 }
  }

  List.filled_by(homes.size, at => Portion { home: homes[at], cents: owed[at] })
}
