// What the library finds. Lists are in order of zone and then of permit, unless they say otherwise.
import json { Json }
import time { Date }
import ./balances { Balance }
import ./money { Money }
import ./owed_back { OwedBack }
import ./permits { Adjustment }
import ./refunds { Refund }
import ./shares { Part }
import ./spending { Uncovered }

pub data Report {
  as_of: Date,
  extra_charges: List<Adjustment> = [],
  reductions: List<Adjustment> = [],
  refunds: List<Refund> = [],
  refunds_total: Money = 0,    // With interest.
  at_risk: List<AtRisk> = [],  // The soonest is first.
  zones: List<ZoneBalance> = [],
  payments: List<PaymentBalance> = [],
  fees: List<Fee> = [],
  matches: List<Match> = [],        // By zone, and then by date.
  uncovered: List<Uncovered> = [],  // By zone, and then by date.
  owed_back: List<OwedBack> = [],   // A permit's oldest check is first.
}

pub Report is Json

// The money in a zone that will have to go back next, unless it's spent by the deadline.
pub data AtRisk { zone: Text, deadline: Date, days_left: Int, amount: Money }

pub data ZoneBalance { zone: Text, balance: Balance }

pub data PaymentBalance {
  zone: Text,
  permit: Text,
  payment: Text,
  date: Date,
  deadline: Date,
  balance: Balance,
  pays_for: List<Part>,  // By home id. It counts money that went back unspent.
}

pub spec fn PaymentBalance.is_for(self, permit: Str, payment: Str) -> Bool {
  @permit == permit and @payment == payment
}

// A home's fee after every amendment. A home that was removed has a fee of 0.
pub data Fee { permit: Text, home: Text, amount: Money, unpaid: Money }

// A part of a project's spending, and the payment that covered it.
pub data Match { project: Text, date: Date, permit: Text, payment: Text, amount: Money }
