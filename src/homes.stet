// What a permit's homes have had paid, and the line of those that are waiting for more.
import time { Date }
import ./fees { HomeFee }
import ./money { Money }
import ./receipts { is_allowed }

// A payment's date and id, by which the oldest comes first.
pub type Arrival = (Date, Text)

// `settled` is what the payments have paid toward the home. It's more than the fee if that has been
// lowered since some went back unspent, and the rest counts if the fee rises again. `unmarked` has
// each unmarked payment that pays for the home, and may have some that no longer do.
pub data Home { fee: HomeFee, settled: Money = 0, unmarked: Heap<Arrival> = Heap() }

pub fn Home.unpaid(self) -> Money { max(0, @fee.total - @settled) }

pub fn is_newer(one: Arrival, other: Arrival) -> Bool { one > other }

// The homes with unpaid fees, in the order that unmarked money pays for them, and the cents that
// they have unpaid. A home that marked money has paid for stays until its turn.
pub data Line { homes: Deque<Text> = Deque(), cents: i128 = 0 }

pub spec fn fee_for(homes: Map<Text, Home>, id: Str) -> Money { homes.get(id)?.fee.total else 0 }
pub spec fn settled_for(homes: Map<Text, Home>, id: Str) -> Money { homes.get(id)?.settled else 0 }

pub spec fn unpaid_for(homes: Map<Text, Home>, id: Str) -> Money {
  if homes.get(id) is some(home) { home.unpaid() } else { 0 }
}

// Whether all that's newly settled for a home has come off what it had unpaid.
pub spec fn is_paid_down(homes: Map<Text, Home>, before: Map<Text, Home>, id: Str) -> Bool {
  paid = settled_for(homes, id) - settled_for(before, id)
  paid >= 0 and unpaid_for(homes, id) == unpaid_for(before, id) - paid
}

// Whether nothing is unpaid for the homes that are named, or for any home if none are.
pub spec fn is_paid_up(homes: Map<Text, Home>, named: List<Text>?) -> Bool {
  every id, home in homes { home.unpaid() == 0 or not is_allowed(id, named) }
}

pub spec fn are_waiting(homes: Map<Text, Home>, waiting: Line) -> Bool {
  waiting.cents == homes.values().sum(home => home.unpaid().units)
    and every id, home in homes { home.unpaid() == 0 or waiting.homes.items().has(id) }
}

pub fn unpaid_homes(homes: Map<Text, Home>) -> Line {
  claim are_waiting(homes, result)

  var waiting = Line {}
  for id, home in homes {
    if home.unpaid() > 0 { waiting.homes.push_back(id) }
    waiting.cents += home.unpaid().units
  }

  waiting
}
