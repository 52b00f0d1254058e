// These tests run the real main on a simulated machine.
import server/scenarios { CommandResult, run_command, start_command }
import ./helpers { day, example, example_text }
import ./reports { Report }

const example_report: [u8] = embed "../examples/district.txt"

fn with_tool(scene: fn()) {
  scenarios.run(main, autostart: false, files: [("in", example_text())], scene)
}

fn run_on(input: Str) -> CommandResult { run_command("--as-of 2027-01-08", input: input) }

fn refused(message: Str) -> CommandResult {
  CommandResult { exit_code: 1, stderr: "impact-fees: {message}\n" }
}

test "the example is reported, from a file or from standard input" with scenarios {
  with_tool(() => {
    expected = CommandResult { stdout: example_report.utf8_lossy() }
    expect run_command("in --as-of 2027-01-08") == expected
    expect run_on(example_text()) == expected
  })
}

test "--json prints the library's whole report" with scenarios {
  with_tool(() => {
    printed = run_command("in --as-of 2027-01-08 --json").stdout
    expect json.decode_strict<Report>(printed) == reconcile(example(), day("2027-01-08"))
  })
}

test "an empty section says so" with scenarios {
  with_tool(() => {
    expect run_command("in --as-of 2019-01-01").stdout.contains("\nRefunds owed: none\n")
  })
}

test "a fee of which nothing is paid is listed, and two refunds have a total" with scenarios {
  with_tool(() => {
    printed = run_command("in --as-of 2022-06-01").stdout
    expect printed.contains("  alder   lot 3  6,000.00  6,000.00\n")
    to_payer = run_on(example_text().replace(`"owner"`, `"payer"`)).stdout
    expect to_payer.lines()
      .any(line => line.starts_with("  All refunds") and line.ends_with(" 4,039.65"))
  })
}

test "bad records print no report, and exit with 1" with scenarios {
  with_tool(() => {
    expect run_on(example_text().replace(`"south": {`, `"east": {`))
      == refused("permit birch: its zone isn't in the rules")
    expect run_on(`{"rules": {}}`) == refused(`"rules.years_to_spend": is needed`)
  })
}

test "a missing file or date exits with 2" with scenarios {
  with_tool(() => {
    expect run_command("x --as-of 2027-01-08")
      == CommandResult { exit_code: 2, stderr: "impact-fees: \"x\": no such file or folder\n" }
    expect run_command("in").exit_code == 2
    expect run_command("in --as-of 2027-02-30").exit_code == 2
  })
}

test "a name can't add lines to the report or control the terminal" with scenarios {
  with_tool(() => {
    printed = run_on(example_text().replace("Ben Ruiz", `Ben\n\u001b[2J`)).stdout
    expect printed.lines().size == example_report.utf8_lossy().lines().size
    expect not printed.bytes.has(27)
  })
}

test "a reader that goes away ends the command quietly" with scenarios {
  with_tool(() => {
    process = start_command("in --as-of 2027-01-08")
    process.close_output()
    expect process.wait_for_exit(1m) == 141
  })
}

// The owner's cases. Their records and reports are in cases/.
const cases = embed "cases/"

fn case_file(name: Str) -> Text {
  (_, contents) = cases.first_where(file => file.0 == name) else panic("it's in cases/")
  contents.utf8_lossy()
}

fn case_report(name: Str) -> CommandResult { CommandResult { stdout: case_file("{name}.out") } }

// Unless the test expects something else, a case prints the report that has its name.
fn check_case(name: Str, options: Str, expected: CommandResult? = none) {
  with_tool(() => {
    expect run_command(options, input: case_file("{name}.json"))
      == (expected else case_report(name))
  })
}

test "each fee stays with its own lot" with scenarios {
  (name, options) = each(
    ("own_owner", "--as-of 2025-03-01"),
    ("lowered_fee", "--as-of 2021-03-01"),
    ("making_way", "--as-of 2025-03-01"),
    ("added_lots", "--as-of 2026-12-01"),
    ("renumbered", "--as-of 2025-07-01"),
    ("who_paid", "--as-of 2022-04-01 --json"),
  )
  check_case(name, options)
}

test "an old id or an unknown lot is refused" with scenarios {
  (name, options, message) = each(
    (
      "old_id",
      "--as-of 2022-06-01",
      "plan of 2023-04-01, home lot 1: that's the old id of a home that was renumbered",
    ),
    (
      "unknown_lot",
      "--as-of 2021-01-01",
      "payment R-2, home lot 9: the home isn't in any of the permit's plans",
    ),
  )
  check_case(name, options, refused("permit alder, {message}"))
}

test "a check is left out from the day that it bounces" with scenarios {
  (name, options, report) = each(
    ("bounced", "--as-of 2020-03-19", "before_bounce"),
    ("bounced", "--as-of 2020-03-20", "bounced"),
    ("replaced", "--as-of 2026-04-01", "replaced"),
    ("bounced_at_once", "--as-of 2020-03-31", "bounced_at_once"),
    ("way_back", "--as-of 2020-03-31 --json", "way_back"),
    ("only_check", "--as-of 2027-01-08", "only_check"),
  )
  check_case(name, options, case_report(report))
}

test "a bounce before its payment, or a bounced check's bad homes, is refused" with scenarios {
  (name, options, message) = each(
    ("early_bounce", "--as-of 2020-03-05", "R-7: it can't have bounced before its own date"),
    ("bounced_homes", "--as-of 2020-03-31", "R-4, home lot 1: the home is named twice"),
  )
  check_case(name, options, refused("permit oak, payment {message}"))
}

test "what was paid for a home still counts when its fee rises again" with scenarios {
  check_case(each("fee_restored", "fee_restored_in_part"), "--as-of 2025-07-01")
}

test "an owner's refund doesn't go to a developer who paid with two checks" with scenarios {
  check_case("two_checks", "--as-of 2025-06-01")
}

test "a refund from a bounced check is owed back, or taken off its payer's refunds" with scenarios {
  (name, options) = each(
    ("owed_back", "--as-of 2020-03-20"),
    ("taken_off", "--as-of 2020-06-14"),
    ("taken_off_in_part", "--as-of 2020-06-14 --json"),
  )
  check_case(name, options)
}

test "a refund stands when the district hears of a bounce late" with scenarios {
  check_case("heard_late", "--as-of 2020-02-22")
}

test "two refunds that were listed together stand when an earlier plan arrives" with scenarios {
  check_case("listed_together", "--as-of 2025-03-05")
}

test "a ruling, an addition and a gym each count in their own zone" with scenarios {
  check_case("two_zones", "--as-of 2025-06-01")
}

test "a leap day's payment can be spent until February 28" with scenarios {
  check_case("leap_day", "--as-of 2025-03-01")
}

test "a refund of spent money is refused until it's marked despite_spending" with scenarios {
  check_case(
    "was_spent",
    "--as-of 2025-04-01",
    refused(
      "permit oak, payment R-1, refund of 2025-03-01: "
        + "that money was spent; if it was paid back even so, set despite_spending"
    ),
  )
  check_case("despite_spending", "--as-of 2025-04-01")
}

test "of two bounced checks with one date, the lower id's debt is paid off first" with scenarios {
  check_case("same_day_checks", "--as-of 2020-04-01")
}

test "a later refund doesn't vouch for one that's too large with no bounce entered" with scenarios {
  check_case(
    "never_overpaid",
    "--as-of 2025-04-01",
    refused(
      "permit oak, payment R-1, refund of 2020-06-01: "
        + "it's more than the payment had left to refund for that reason"
    ),
  )
}

test "a payer's refund that's only vouched for comes from the latest charges" with scenarios {
  check_case("latest_charges", "--as-of 2025-06-01")
}
