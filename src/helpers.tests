// Helpers that the tests share.
import json
import time { Date }
import ./impact_fees { reconcile }
import ./problems { Problem }
import ./records { PaidRefund, Records }

pub fn day(text: Str) -> Date { Date.parse(text) else panic("a test's date is misspelled") }

const example_json: [u8] = embed "../examples/district.json"

pub fn example_text() -> Text { example_json.utf8() else panic("the example is UTF-8") }

pub fn example() -> Records { json.decode_strict<Records>(example_json) }

// The example, with a piece of its text replaced.
pub fn example_with(before: Str, after: Str) -> Records {
  require example_text().contains(before)

  json.decode_strict<Records>(example_text().replace(before, after))
}

// Records that the district has paid a refund.
pub fn record(edit records: Records, permit: Str, payment: Str, take paid: PaidRefund) {
  records.permits[permit].payments[payment].refunded.push(paid)
}

// Why the records are refused on this day, if they are.
pub fn refusal(records: Records, as_of: Date) -> Problem? {
  _ = reconcile(records, as_of) catch problem { return problem }
  none
}
