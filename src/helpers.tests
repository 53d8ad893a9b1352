// What the tests of several modules share.
import ./clerk { Outcome }
import ./constraints { Constraints }
import ./orders { OrderId, TryId, Verdict }

pub fn first_try(order: Int) -> TryId { TryId { order: OrderId(order), number: 1 } }

pub fn constraints_of(ids: [OrderId]) -> Constraints {
  var after = Constraints.new()
  for id in ids { after.push_unique(id) }
  after
}

pub fn committed_after(ids: [OrderId]) -> Verdict { :committed(constraints_of(ids)) }

// Returns none if the order has no answer yet, or its answer isn't a verdict.
pub fn verdict_of(outcome: read Outcome?) -> Verdict? {
  if outcome is some(:decided(_, verdict)) { verdict } else { none }
}
