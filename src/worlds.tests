// Small, busy districts for generated tests. Time moves in ticks of six months, and a deadline is
// two ticks after its payment. Permits and projects 0 and 1 are in zone 0, and number 2 is in
// zone 1.
import time { Date }
import ./helpers { day }
import ./money { Dollars }
import ./numbering { PlannedHome }
import ./rates { Rate }
import ./records { Expense, Payment, Percent, Permit, Project, Recipient, Records, Rules, Zone }

pub type Tick = Int where 0 <= it <= 7
pub type OneOfThree = Int where 0 <= it <= 2
pub type OneOfEight = Int where 0 <= it <= 7
pub type Area = Int where 0 <= it <= 3  // A home with an area of 0 isn't in the plan.
pub type Cents = Int where 0 <= it <= 15

// A house is priced by its area, a flat by the home, and a loft by both.
pub type Kind = house | flat | loft

pub data DrawnHome { kind: Kind, area: Area }
pub data DrawnPlan { permit: OneOfThree, tick: Tick, homes: [DrawnHome; 3] }

pub data DrawnPayment {
  permit: OneOfThree,
  tick: Tick,
  cents: Cents,
  is_by_bank: Bool,
  homes: [OneOfThree?; 3]?,
}

pub data DrawnExpense { project: OneOfThree, tick: Tick, cents: Cents }

// One of the world's payments bounces, this many ticks after it was made.
pub data DrawnBounce { payment: OneOfEight, wait: Tick }

// Of two plans for the same permit and tick, the later one is used.
pub data World {
  plans: [DrawnPlan; 8],
  payments: [DrawnPayment; 8],
  expenses: [DrawnExpense; 5],
  rulings: [Tick?; 3],
  sales: [[[Tick; 2]; 3]; 3],  // For each home of each permit, when it's sold. Tick 0 is no sale.
  unspent_goes_to: Recipient,
}

// This is so high that a day's difference shows on a few cents.
pub const interest_percent = 9999

// Each zone's prices at each tick. They rise and fall, so the dearest kind changes too.
const cents_per_foot = [[2, 2, 3, 3, 1, 4, 4, 5], [1, 3, 3, 2, 2, 2, 6, 6]]
const cents_per_home = [[4, 4, 2, 7, 7, 9, 3, 3], [5, 1, 1, 6, 8, 8, 8, 4]]

// Lofts have no rate before this.
const first_loft_tick = 3

// The cents that a kind costs for each home, and for each square foot.
fn Kind.rate(self, zone: Int, tick: Int) -> (Int, Int) {
  match self {
    :house => (0, cents_per_foot[zone][tick])
    :flat => (cents_per_home[zone][tick], 0)
    :loft => (cents_per_home[zone][max(tick, first_loft_tick)] / 2, 1)
  }
}

// Before lofts had a rate, this is a loft's price at their first one.
pub fn DrawnHome.price(self, zone: Int, tick: Int) -> Int {
  (per_home, per_foot) = @kind.rate(zone, tick)
  if @area == 0 { 0 } else { per_home + per_foot * @area }
}

// A loft that was drawn too early is a house.
pub fn DrawnPlan.home(self, number: Int) -> DrawnHome {
  home = @homes[number]
  if home.kind is :loft and @tick < first_loft_tick {
    DrawnHome { ..home, kind: :house }
  } else {
    home
  }
}

pub fn zone_of(number: OneOfThree) -> Int { number / 2 }

pub fn date_of(tick: Int) -> Date {
  day("2020-01-15").plus_months(tick * 6) else panic("a tick is small")
}

pub fn World.records(self) -> Records {
  zones = Map.of([0, 1], zone => ("{zone}", Zone { rates: rates_of(zone) }))
  var records = Records {
    rules: Rules {
      years_to_spend: 1,
      interest_percent: Percent(interest_percent),
      unspent_goes_to: @unspent_goes_to,
      zones,
    },
  }

  for number in 0..3 {
    records.permits["{number}"] = @permit(number)
    spending = @expenses
      .filter(expense => expense.project == number)
      .map(expense => Expense { date: date_of(expense.tick), amount: Dollars.units(expense.cents) })
    records.projects["{number}"] = Project {
      zone: "{zone_of(number)}",
      classrooms_added: 1,
      ruled_ineligible: @rulings[number].map(tick => date_of(tick)),
      spending,
    }
  }

  records
}

fn rates_of(zone: Int) -> List<Rate> {
  var rates = List<Rate>()
  for kind in Kind.all {
    first = if kind is :loft { first_loft_tick } else { 0 }
    for tick in first..8 {
      (per_home, per_foot) = kind.rate(zone, tick)
      rates.push(Rate {
        kind: kind.name,
        from: date_of(tick),
        per_home: Dollars.units(per_home),
        per_square_foot: Dollars.units(per_foot),
      })
    }
  }

  rates
}

fn World.permit(self, number: OneOfThree) -> Permit {
  var permit = Permit { zone: "{zone_of(number)}", developer: "builder {number}", plans: Map() }
  for drawn in @plans.filter(plan => plan.permit == number) {
    var plan = Map<Text, PlannedHome>()
    for home in 0..3 {
      DrawnHome { kind, area } = drawn.home(home)
      if area > 0 {
        plan["{home}"] = PlannedHome { kind: kind.name, square_feet: area }
      }
    }

    permit.plans[date_of(drawn.tick)] = plan
  }

  if permit.plans.is_empty() { permit.plans[date_of(0)] = Map() }

  for id, drawn in @payments_of(number) {
    permit.payments["{id}"] = Payment {
      date: date_of(drawn.tick),
      amount: Dollars.units(drawn.cents),
      payer: if drawn.is_by_bank { "bank" } else { none },
      homes: @named_by(drawn).map(homes => homes.map(home => "{home}")),
    }
  }

  for home, ticks in @sales[number] {
    if not permit.plans.any((_, plan) => plan.has("{home}")) { continue }
    for tick in ticks {
      if tick > 0 {
        permit.sales.get_or_insert("{home}", Map())[date_of(tick)] = buyer(home, tick)
      }
    }
  }

  permit
}

// A payment's id is its position here, so different permits use the same ids.
pub fn World.payments_of(self, permit: Int) -> List<DrawnPayment> {
  @payments.filter(payment => payment.permit == permit)
}

// Which payment this is. `number` is its id in the records.
pub data PaymentId { permit: Int, number: Int }

pub fn World.id_of(self, payment: OneOfEight) -> PaymentId {
  permit = @payments[payment].permit
  PaymentId { permit, number: @payments[..payment].count(each => each.permit == permit) }
}

pub fn World.payment(self, id: PaymentId) -> DrawnPayment { @payments_of(id.permit)[id.number] }

// The ids of a permit's payments, with the oldest first.
pub fn World.oldest_first(self, permit: Int) -> List<PaymentId> {
  List
    .filled_by(@payments_of(permit).size, number => PaymentId { permit, number })
    .sorted_by(id => @payment(id).tick)
}

// The tick at which each check bounces.
pub type Bounces = Map<PaymentId, Int>

pub fn World.bounces(self, drawn: [DrawnBounce]) -> Bounces {
  Map.of(drawn, each => (@id_of(each.payment), @payments[each.payment].tick + each.wait))
}

pub fn with_bounces(take records: Records, bounces: Bounces) -> Records {
  for check, tick in bounces {
    records.permits["{check.permit}"].payments["{check.number}"].bounced = date_of(tick)
  }

  records
}

// The records with no bounces, and without the payments that had bounced by a tick.
pub fn without_bounced(take records: Records, now: Int) -> Records {
  for _, edit permit in records.permits {
    permit.payments.retain((_, payment) => (payment.bounced else date_of(now + 1)) > date_of(now))
    for _, edit payment in permit.payments { payment.bounced = none }
  }

  records
}

// The plan that a permit is given at a tick, if any.
pub fn World.plan_at(self, permit: Int, tick: Int) -> DrawnPlan? {
  @plans.last_where(plan => plan.permit == permit and plan.tick == tick)
}

// The homes that a payment names, leaving out repeats and any that its permit never has.
pub fn World.named_by(self, payment: DrawnPayment) -> List<Int>? {
  var named = List<Int>()
  for home in (try payment.homes).filter_map(each => each) {
    for tick in 0..8 {
      if @plan_at(payment.permit, tick) is some(plan) and plan.homes[home].area > 0 {
        named.push_unique(home)
      }
    }
  }

  if named.is_empty() { none } else { named }
}

pub fn buyer(home: Int, tick: Tick) -> Text { "buyer of {home} at {tick}" }
