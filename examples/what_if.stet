// Uses the library to ask what it would cost if each project in turn were ruled ineligible.
import json
import time { Date }
import /src/impact_fees { reconcile }
import /src/records { Project, Records }

const district: [u8] = embed "district.json"

fn main() {
  records = json.decode_strict<Records>(district)
  today = Date { year: 2027, month: 1, day: 8 }
  Console.print("Refunds owed today: {reconcile(records, today).refunds_total}")

  for id, project in records.projects {
    if project.ruled_ineligible is not none { continue }
    var changed = copy records
    changed.projects[id] = Project { ..project, ruled_ineligible: today }
    Console.print("If {id} is ruled ineligible: {reconcile(changed, today).refunds_total}")
  }
}
