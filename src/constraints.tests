test "constraints keep each order once, as it first came, and leave their copies alone" (
  ids: List<u8>,
) {
  var after = Constraints.new(), model = List<OrderId>()
  var earlier = List<(Constraints, List<OrderId>)>()
  for id in ids {
    earlier.push((after, model))
    after.push_unique(OrderId(id))
    model.push_unique(OrderId(id))
  }

  expect after.list() == model
  for (kept, expected) in earlier { expect kept.list() == expected }
}

test "a million constraints are searched, listed and dropped without running out of stack" {
  var after = Constraints.new()
  for id in 0..1_000_000 {
    after.last = Frozen.of(Link { earlier: after, id: OrderId(id) })
  }

  after.push_unique(OrderId(0))
  expect after.list().size == 1_000_000
}
