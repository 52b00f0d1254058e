// Overpaid refunds that were paid from checks which then bounced.
import ./impact_fees { reconcile }
import ./worlds { DrawnBounce, World, date_of, with_bounces }
import ./records { PaidRefund }

test "a payer is listed for just what it has overpaid and not had back, whatever has bounced" (
  world: World,
  bounces: [DrawnBounce; 4],
  is_paid: [Bool; 8],
) {
  var records = with_bounces(world.records(), world.bounces(bounces))
  for tick in 0..8 {
    date = date_of(tick)
    report = reconcile(records, date)
    overpaid = report.refunds.filter(refund => refund.reason is :overpaid)
    for id, permit in records.permits {
      for payer in [permit.developer, "bank"] {
        var own = copy permit.payments
        own.retain((_, payment) => (payment.payer else permit.developer) == payer)
        lines = report.payments.filter(line => line.permit == id and own.has(line.payment))
        had_back = own.values().flat_map(payment => payment.refunded).sum(paid => paid.principal)
        brought = lines.sum(line => line.balance.collected)
        for_homes = lines.flat_map(line => line.pays_for).sum(part => part.amount)
        listed = overpaid.filter(refund => refund.permit == id and own.has(refund.payment))
        expect listed.sum(refund => refund.principal) == max(0, brought - for_homes - had_back)
      }
    }

    if not is_paid[tick] { continue }
    for refund in overpaid {
      paid = PaidRefund { date, reason: :overpaid, principal: refund.principal }
      records.permits[refund.permit].payments[refund.payment].refunded.push(paid)
    }
  }
}
