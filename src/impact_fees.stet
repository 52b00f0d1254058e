// School impact fees: recalculates what developers owe, matches a district's spending to the oldest
// money, and finds what has to go back. This is the module that callers import.
import time { Date }
import ./balances { Balance }
import ./money { Dollars, Money }
import ./permits { replay }
import ./pools { Fund }
import ./problems { Problem }
import ./receipts { Receipt }
import ./records { Records }
import ./refunds { refunds_due }
import ./reports { AtRisk, Fee, Match, PaymentBalance, Report, ZoneBalance }
import ./spending { match_zone }

// A payment in the zone that's being worked on.
data Entry { permit: Text, receipt: Receipt, spent: Money = 0 }

// Works out where everything stands at the end of `as_of`. Records of later days play no part.
pub fn reconcile(records: Records, as_of: Date) -> Report fails Problem {
  records.validate()

  var report = Report { as_of }
  for zone in records.rules.zones.keys().sorted() {
    var entries = add_permits(edit report, records, zone)
    add_spending(edit report, records, zone, edit entries)
    add_balances(edit report, zone, entries)
    add_refunds(edit report, records, entries)
  }

  report.at_risk.sort_by(risk => risk.deadline)
  report
}

// Adds the zone's fees to the report, and returns its payments.
fn add_permits(edit report: Report, records: Records, zone: Str) -> List<Entry> fails Problem {
  var entries = List<Entry>()
  ids = records.permits.filter_map((id, permit) => if permit.zone == zone { id } else { none })
  for id in ids.sorted() {
    permit = records.permits.get(id) else panic("the id came from this Map")
    history = replay(id, permit, records.rules, report.as_of) catch problem {
      fail Problem { ..problem, place: "permit {id}, {problem.place}" }
    }

    report.extra_charges.extend(history.extra_charges)
    report.reductions.extend(history.reductions)
    for home_id, home in history.account.homes {
      report.fees.push(Fee {
        permit: id,
        home: home_id,
        amount: home.fee.total,
        unpaid: home.unpaid,
      })
    }

    for _, receipt in history.account.receipts { entries.push(Entry { permit: id, receipt }) }
  }

  entries
}

fn add_spending(edit report: Report, records: Records, zone: Str, edit entries: List<Entry>) {
  funds = List.filled_by(entries.size, number => {
    receipt = entries[number].receipt
    Fund {
      number,
      zone,
      collected: receipt.collected,
      deadline: receipt.deadline,
      left: receipt.spendable(),
    }
  })

  matching = match_zone(zone, records.projects, funds, report.as_of)
  report.uncovered.extend(matching.uncovered)
  for part in matching.covered {
    edit entry = entries[part.fund]
    entry.spent += part.amount
    report.matches.push(Match {
      project: part.project,
      date: part.date,
      permit: entry.permit,
      payment: entry.receipt.id,
      amount: part.amount,
    })
  }
}

fn add_balances(edit report: Report, zone: Str, entries: [Entry]) fails Problem {
  var total = Balance.zero(), lines = List<PaymentBalance>()
  for Entry { permit, receipt, spent } in entries {
    balance = Balance.of_payment(receipt, spent, report.as_of)
    total = total.plus(balance) else fail Problem { place: "zone {zone}", reason: :too_large }
    lines.push(PaymentBalance {
      zone,
      permit,
      payment: receipt.id,
      date: receipt.collected,
      deadline: receipt.deadline,
      balance,
    })
  }

  report.zones.push(ZoneBalance { zone, balance: total })
  if next_at_risk(zone, lines, report.as_of) is some(risk) { report.at_risk.push(risk) }
  report.payments.append(lines)
}

fn add_refunds(edit report: Report, records: Records, entries: [Entry]) fails Problem {
  for Entry { permit: id, receipt, spent } in entries {
    permit = records.permits.get(id) else panic("the entry came from this permit")
    refunds = refunds_due(id, permit, receipt, spent, records.rules, report.as_of) catch reason {
      fail Problem { place: "permit {id}, payment {receipt.id}", reason }
    }

    for refund in refunds {
      report.refunds_total = Dollars(report.refunds_total).checked_add(refund.total)
        else fail Problem { place: "the total of the refunds", reason: :too_large }
    }

    report.refunds.append(refunds)
  }
}

fn next_at_risk(zone: Str, lines: [PaymentBalance], as_of: Date) -> AtRisk? {
  holding = lines.filter(line => line.balance.held > 0)
  deadline = (try holding.min_by(line => line.deadline)).deadline
  amount = holding.filter(line => line.deadline == deadline).sum(line => line.balance.held)
  AtRisk { zone, deadline, days_left: time.days_between(as_of, deadline), amount }
}
