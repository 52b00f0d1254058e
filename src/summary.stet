// Lays a report out for people to read.
import unicode
import ./money { Dollars, Money }
import ./permits { Adjustment }
import ./reports { Report }

pub fn summarize(report: Report) -> Text {
  owed = [
    "School impact fees as of {report.as_of}\n",
    adjustments("Extra charges", report.extra_charges),
    adjustments("Fees lowered", report.reductions),
    section(
      "Fees not yet paid",
      ["Permit", "Home"],
      ["Fee", "Unpaid"],
      report.fees
        .filter(fee => fee.unpaid > 0)
        .map(fee => [fee.permit, fee.home, dollars(fee.amount), dollars(fee.unpaid)]),
    ),
    refunds(report),
  ]
  standing = [
    section(
      "Next money at risk",
      ["Zone", "Spend by"],
      ["Days left", "Amount"],
      report.at_risk.map(risk => [
        risk.zone,
        "{risk.deadline}",
        "{risk.days_left}",
        dollars(risk.amount),
      ]),
    ),
    section(
      "Spending that fees don't cover",
      ["Project", "Date", "Why"],
      ["Amount"],
      report.uncovered.map(part => [
        part.project,
        "{part.date}",
        Text(part.reason.text),
        dollars(part.amount),
      ]),
    ),
    zones(report),
  ]
  (owed + owed_back(report) + standing).join("\n")
}

fn adjustments(title: Str, changes: [Adjustment]) -> Text {
  rows: List<List<Text>> =
    changes.map(change => [change.permit, change.home, "{change.date}", dollars(change.amount)])
  section(title, ["Permit", "Home", "Amended"], ["Amount"], rows)
}

fn refunds(report: Report) -> Text {
  var rows: List<List<Text>> = report.refunds.map(refund => [
    refund.recipient,
    refund.permit,
    refund.payment,
    refund.home else "",
    Text(refund.reason.name),
    dollars(refund.principal),
    dollars(refund.interest),
    dollars(refund.total),
  ])
  if rows.size > 1 {
    rows.push(["All refunds", "", "", "", "", "", "", dollars(report.refunds_total)])
  }

  labels = ["To", "Permit", "Payment", "Home", "Why"]
  section("Refunds owed", labels, ["Principal", "Interest", "Total"], rows)
}

// This section is left out if it would be empty.
fn owed_back(report: Report) -> List<Text> {
  if report.owed_back.is_empty() { return [] }
  rows: List<List<Text>> =
    report.owed_back.map(debt => [debt.payer, debt.permit, debt.payment, dollars(debt.amount)])
  [section("Owed back to the district", ["Payer", "Permit", "Payment"], ["Amount"], rows)]
}

fn zones(report: Report) -> Text {
  rows: List<List<Text>> = report.zones.map(line => {
    balance = line.balance
    [
      line.zone,
      dollars(balance.collected),
      dollars(balance.spent),
      dollars(balance.held),
      dollars(balance.refunded),
    ]
  })

  section("Balances", ["Zone"], ["Collected", "Spent", "Held", "Refunded"], rows)
}

// A table whose first columns hold words, and whose last hold numbers.
fn section(title: Str, words: [Str], numbers: [Str], rows: [List<Text>]) -> Text {
  if rows.is_empty() { return "{title}: none\n" }
  var lines = [words.map(word => Text(word)) + numbers.map(number => Text(number))] + rows
  alignments = words.map(_ => unicode.Align.left) + numbers.map(_ => unicode.Align.right)
  indented = unicode.format_table(lines, alignments).lines().map(line => "  {line}\n")
  "{title}\n" + indented.join("")
}

fn dollars(amount: Money) -> Text { Dollars(amount).text().with_commas() }
