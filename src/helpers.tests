// What the tests of several modules share.
import ./constraints { Constraints }
import ./orders { OrderId, Verdict }

pub fn constraints_of(ids: [OrderId]) -> Constraints {
  var after = Constraints.new()
  for id in ids { after.push_unique(id) }
  after
}

pub fn committed_after(ids: [OrderId]) -> Verdict { :committed(constraints_of(ids)) }
