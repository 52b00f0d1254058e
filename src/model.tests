// Compares the library with a slow model that follows each cent by itself.
import ./impact_fees { reconcile }
import ./money { Dollars }
import ./permits { Adjustment }
import ./worlds { DrawnHome, DrawnPlan, Tick, World, date_of, zone_of }

data Coin { permit: Int, payment: Int, tick: Int, home: Int? = none, spent_on: Int? = none }

// One cent of a fee. It's charged for any design that cost at least `price` at this tick.
data Charge { tick: Int, price: Int }

data House { permit: Int, home: Int, design: DrawnHome, charges: List<Charge> = [] }

data Model {
  permitted: List<Int> = [],
  houses: List<House> = [],
  coins: List<Coin> = [],
  extra_charges: List<Adjustment> = [],
  reductions: List<Adjustment> = [],
}

fn Coin.pays_for(self, house: House) -> Bool { @permit == house.permit and @home == house.home }
fn Coin.is_in_time(self, tick: Int) -> Bool { @tick <= tick <= @tick + 2 }

fn House.unpaid(self, coins: [Coin]) -> Int {
  @charges.size - coins.count(coin => coin.pays_for(self))
}

fn House.redesign(edit self, design: DrawnHome, tick: Int) {
  zone = zone_of(@permit)
  (before, after) = (@design.price(zone, tick), design.price(zone, tick))
  for price in before + 1..after + 1 { @charges.push(Charge { tick, price }) }
  if after < before {
    @charges.retain(charge => design.price(zone, charge.tick) >= charge.price)
  }

  @design = design
}

fn Model.amend(edit self, plan: DrawnPlan) {
  permit = plan.permit
  for home in 0..3 {
    is_known = @houses.any(house => house.permit == permit and house.home == home)
    if plan.home(home).area > 0 and not is_known {
      @houses.push(House { permit, home, design: DrawnHome { kind: :house, area: 0 } })
    }
  }

  for edit house in @houses {
    if house.permit != permit { continue }
    before = house.charges.size
    house.redesign(plan.home(house.home), plan.tick)
    change = house.charges.size - before
    if change == 0 or not @permitted.has(permit) { continue }
    edit list = if change > 0 { @extra_charges } else { @reductions }
    list.push(Adjustment {
      permit: "{permit}",
      date: date_of(plan.tick),
      home: "{house.home}",
      amount: Dollars.units(change.abs()),
    })
  }

  @permitted.push_unique(permit)
}

// Each house gives up its newest coins if it has too many, and takes the oldest if it has too few.
fn Model.settle(edit self, tick: Int) {
  for house in @houses {
    while house.unpaid(@coins) < 0 {
      at = @coins.find_last_where(coin => coin.pays_for(house)) else panic("it has too many")
      @coins[at].home = none
    }
  }

  for house in @houses {
    while house.unpaid(@coins) > 0 {
      at = @coins.find_where(
        coin => coin.permit == house.permit and coin.home is none and coin.is_in_time(tick)
      ) else break
      @coins[at].home = house.home
    }
  }
}

fn Model.spend_a_cent(edit self, project: Int, tick: Int) {
  for edit coin in @coins {
    is_free = coin.home is not none and coin.spent_on is none
    if is_free and zone_of(coin.permit) == zone_of(project) and coin.is_in_time(tick) {
      coin.spent_on = project
      return
    }
  }
}

fn run_model(world: World, now: Tick) -> Model {
  var model = Model {}
  for tick in 0..=now {
    for permit in 0..3 {
      if world.plans.last_where(plan => plan.permit == permit and plan.tick == tick) is some(plan) {
        model.amend(plan)
      }

      for payment, drawn in world.payments {
        if drawn.to != permit or drawn.tick != tick { continue }
        model.coins.grow_by(drawn.cents, Coin { permit, payment, tick })
      }
    }

    model.settle(tick)
  }

  for expense in world.expenses.sorted_by(expense => (expense.tick, expense.to)) {
    is_barred = world.rulings[expense.to] is some(ruled) and ruled <= now
    if is_barred or expense.tick > now { continue }
    for _ in 0..expense.cents { model.spend_a_cent(expense.to, expense.tick) }
  }

  model
}

test "the report agrees with the model" (world: World, now: Tick) {
  report = reconcile(world.records(), date_of(now))
  model = run_model(world, now)

  fees = model.houses
    .sorted_by(house => house.permit)
    .map(house => ("{house.permit}", "{house.home}", house.charges.size, house.unpaid(model.coins)))
  expect report.fees.map(fee => (fee.permit, fee.home, fee.amount.units, fee.unpaid.units)) == fees
  expect report.extra_charges == model.extra_charges.sorted_by(change => change.permit[..])
  expect report.reductions == model.reductions.sorted_by(change => change.permit[..])

  expect report.payments.size == world.payments.count(payment => payment.tick <= now)
  for line in report.payments {
    coins = model.coins.filter(coin => "{coin.payment}" == line.payment)
    idle = coins.filter(coin => coin.home is not none and coin.spent_on is none)
    expect line.balance.collected.units == coins.size
    expect line.balance.spent.units == coins.count(coin => coin.spent_on is not none)
    expect line.balance.held.units == idle.count(coin => coin.is_in_time(now))

    refunds = report.refunds.filter(refund => refund.payment == line.payment)
    expect refunds
        .filter(refund => refund.reason is :overpaid)
        .sum(refund => refund.principal.units)
      == coins.count(coin => coin.home is none)
    expect refunds.filter(refund => refund.reason is :unspent).sum(refund => refund.principal.units)
      == idle.count(coin => not coin.is_in_time(now))

    for project in 0..3 {
      matches =
        report.matches.filter(part => part.payment == line.payment and part.project == "{project}")
      expect matches.sum(part => part.amount.units) == coins.count(coin => coin.spent_on == project)
    }
  }

  outlay = world.expenses.filter(expense => expense.tick <= now).sum(expense => Int(expense.cents))
  expect report.uncovered.sum(part => part.amount.units)
    == outlay - model.coins.count(coin => coin.spent_on is not none)

  for zone in 0..2 {
    held = model.coins.filter(
      coin => zone_of(coin.permit) == zone
        and coin.home is not none
        and coin.spent_on is none
        and coin.is_in_time(now)
    )
    expected = held.first()
      .map(oldest => (date_of(oldest.tick + 2), held.count(coin => coin.tick == oldest.tick)))
    risk = report.at_risk.first_where(risk => risk.zone == "{zone}")
    expect risk.map(found => (found.deadline, found.amount.units)) == expected
  }
}
