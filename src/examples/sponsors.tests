// Which sponsors a report has a total for.
import ../catalog { Spot }
import ../contract { Contract, Promise }
import ../samples { crime }
import ./spring { april, report_on, single, usual_start }

test "two contracts can share an id, and a sponsor with no promises isn't reported" {
  q = Promise { ..single().promises[0], id: "q", spot: Spot { ..crime("1"), slot: "pre" } }
  bolt = Contract { ..single(), sponsor: "Bolt", promises: [q] }
  cedar = Contract { ..single(), id: "e", sponsor: "Cedar", promises: [] }
  totals = report_on(april(14), usual_start(), [single(), bolt, cedar]).sponsors
  expect totals.map(total => total.sponsor) == ["Acme", "Bolt"]
  expect totals.all(total => total.refund_due == 15.00)
}
