// Checks that random haggling gets to the situations that the other tests here are meant to judge.
import ../terms { Status }
import ./haggling { haggle }

// A status without its ids, times or amounts.
fn kind_of(status: Status) -> Text {
  match status {
    :countered(_) => "countered"
    :accepted(_) => "accepted"
    :voided(_, cause) => "voided: {cause.name}"
    :cancelled(some(_)) => "refunded"
    else => "{status}"
  }
}

const every_kind: List<Text> = [
  "live",
  "countered",
  "declined",
  "withdrawn",
  "expired",
  "voided: changed",
  "voided: delisted",
  "voided: undercut",
  "voided: taken",
  "accepted",
  "paid",
  "not paid in time",
  "cancelled",
  "refunded",
  "the buyer backed out",
  "the seller backed out",
]

test "random haggling reaches every status, and bundles of more than two" {
  var kinds = Set<Text>(), largest_bundle = 0
  for seed in 0..30 {
    haggle(seed, 300, (_, model, reported) => {
      largest_bundle = max(largest_bundle, model.offers.last()?.garments.size else 0)
      for _, report in reported.by_offer { kinds.add(kind_of(report.status)) }
    })
  }

  expect kinds == Set.of(every_kind)
  expect largest_bundle >= 3
}

test "random haggling puts off deals, both with a request to cancel and without" {
  var has_request = Set<Bool>()
  for seed in 0..30 {
    haggle(seed, 300, (_, model, _) => {
      for deal in model.offers {
        if deal.fate is :agreed(due) and due > model.now + model.policy.payment_window {
          has_request.add(model.live_plea(deal) is not none)
        }
      }
    })
  }

  expect has_request == Set.of([false, true])
}
