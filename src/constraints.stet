// The orders that have to come before an order, as it gathers them along its chain. Each server on
// the way keeps those so far, so a longer list shares the shorter one that it grew from.
import ./orders { OrderId }

pub type Constraints { last: Frozen<Link>? = none }

type Link { earlier: Constraints, id: OrderId }

pub fn Constraints.new() -> Constraints {
  claim result.ids().is_empty()

  Constraints {}
}

// In the order that they were gathered.
pub spec fn Constraints.ids(self) -> [OrderId] {
  if @last is some(link) { link.earlier.ids() + [link.id] } else { [] }
}

pub fn Constraints.push_unique(edit self, id: OrderId) {
  claim @ids() == (old self).ids() + if (old self).ids().has(id) { [] } else { [id] }

  if not @has(id) { @last = Frozen.of(Link { earlier: self, id }) }
}

fn Constraints.has(self, id: OrderId) -> Bool {
  claim result == @ids().has(id)

  var rest: read Constraints = self
  while rest.last is some(link) {
    invariant rest.ids().has(id) == @ids().has(id)

    if link.id == id { return true }
    rest = link.earlier
  }

  false
}

pub fn Constraints.list(self) -> List<OrderId> {
  claim result == @ids()

  var ids = List<OrderId>(), rest: read Constraints = self
  while rest.last is some(link) {
    invariant rest.ids() + ids.reversed() == @ids()

    ids.push(link.id)
    rest = link.earlier
  }

  ids.reverse()
  ids
}
