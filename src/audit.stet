// Finds a one-at-a-time order for a run that has ended, and checks that it explains the stock.
import graph
import ./clerk { Outcome }
import ./orders { Line, LotId, Order, OrderId }
import ./stock { Lot }

// Any of these means that the nodes' rules have a bug.
pub type Violation =
  | cycle                   // Some orders each have to come before the other.
  | cannot_replay(OrderId)  // A committed order can't be filled at its turn.
  | stock_differs(LotId)    // A replica doesn't have what the replay leaves.

// Returns the committed orders, in a sequence that takes the lots from `opening` to what each of
// their replicas has in `copies`.
pub fn one_at_a_time(opening: [Lot], outcomes: [Outcome], copies: [List<Lot>]) -> List<Order> {
  require copies.size == opening.size
  require every id, outcome in outcomes {
    if outcome is :decided(order, _) { Int(order.id) == id }
  }

  claim if succeeds { lists_each_commit_once(outcomes, result) }

  claim if succeeds {
    every turn, order in result { finds_as_read(opening, result[..turn], order) }
  }

  claim if succeeds {
    every lot in 0..opening.size {
      every held in copies[lot] { is_left(held, opening[lot], result, lot) }
    }
  }

  // No two orders are ever filled from the same version of a lot.
  claim if succeeds {
    every later in 0..result.size {
      every earlier in 0..later { not share_a_version(result[earlier], result[later]) }
    }
  }

  sequence = follow_constraints(outcomes)
  stock = replay(opening, sequence)
  prove every later in 0..sequence.size {
    every earlier in 0..later { not share_a_version(sequence[earlier], sequence[later]) }
  } by {
    versions_move_on(opening, sequence, earlier, later)
  }

  for lot, replayed in stock {
    if copies[lot].any(held => held != replayed) { fail Violation.stock_differs(LotId(lot)) }
  }

  sequence
}

pub spec fn lists_each_commit_once(outcomes: [Outcome], sequence: [Order]) -> Bool {
  sequence.all_distinct(order => order.id)
    and (every outcome in outcomes {
      if outcome is :decided(order, :committed(_)) { sequence.has(order) }
    })
    and every order in sequence {
      outcomes.get(Int(order.id)) is some(:decided(placed, :committed(_))) and placed == order
    }
}

// Whether the `earlier` orders leave each of this one's lots at the version that it read, with its
// shade and enough boxes.
pub spec fn finds_as_read(opening: [Lot], earlier: [Order], order: Order) -> Bool {
  every line in order.lines {
    lot = Int(line.lot)
    opening.get(lot) is some(first)
      and order.shade == first.shade
      and line.version == first.version + times_taken(earlier, lot)
      and line.boxes <= first.boxes - boxes_taken(earlier, lot)
  }
}

// Whether `last` is what the sequence leaves of a lot that began as `first`.
pub spec fn is_left(last: Lot, first: Lot, sequence: [Order], lot: Int) -> Bool {
  last.shade == first.shade
    and last.version == first.version + times_taken(sequence, lot)
    and last.boxes == first.boxes - boxes_taken(sequence, lot)
}

pub spec fn share_a_version(first: Order, second: Order) -> Bool {
  any a in first.lines {
    any b in second.lines { a.lot == b.lot and a.version == b.version }
  }
}

pub spec fn times_taken(sequence: [Order], lot: Int) -> Int {
  sequence.count(order => is_in(order.lines, lot))
}

pub spec fn is_in(lines: [Line], lot: Int) -> Bool {
  any line in lines { Int(line.lot) == lot }
}

pub spec fn boxes_taken(sequence: [Order], lot: Int) -> Int {
  sequence.sum(order => boxes_in(order.lines, lot))
}

pub spec fn boxes_in(lines: [Line], lot: Int) -> Int {
  lines.sum(line => if Int(line.lot) == lot { line.boxes } else { 0 })
}

// This goes only by the constraints that the orders gathered, and not by the simulator's clock.
fn follow_constraints(outcomes: [Outcome]) -> List<Order> {
  proved require every id, outcome in outcomes {
    if outcome is :decided(order, _) { Int(order.id) == id }
  }

  claim if succeeds { lists_each_commit_once(outcomes, result) }

  earlier = outcomes.map(outcome => match outcome {
    :decided(_, :committed(after)) => after.list().map(id => Int(id))
    :decided(_, :rejected(_, _)) | :unplaced(_, _) | :late(_) => []
  })

  sorted = graph.Graph.of_lists(earlier).reverse_toposort() catch _ { fail Violation.cycle }

  // The sort has every order, and no more items than there are orders, so it has none twice.
  proof pigeonhole(range_list(0, outcomes.size), n => n, sorted.map(id => Int(id)))
  sorted.filter_map(id => copy outcomes[id].commit())
}

// Fills each order whole, by itself. It has to find its lots just as it read them.
fn replay(opening: [Lot], sequence: [Order]) -> List<Lot> {
  claim if succeeds {
    result.size == opening.size
      and every lot in 0..opening.size { is_left(result[lot], opening[lot], sequence, lot) }
  }

  claim if succeeds {
    every turn, order in sequence { finds_as_read(opening, sequence[..turn], order) }
  }

  var stock = copy opening
  for order in sequence { fill(edit stock, order) }

  stock
}

fn fill(edit stock: [Lot], order: Order) {
  claim if succeeds {
    every lot in 0..stock.size { is_left(stock[lot], (old stock)[lot], [order], lot) }
  }

  claim if succeeds { finds_as_read(old stock, [], order) }

  for line in order.lines {
    edit lot = stock[Int(line.lot)]
    if lot.refusal(order.shade, line) is not none { fail Violation.cannot_replay(order.id) }
    lot.fill(order.shade, line)
  }
}

proof fn versions_move_on(opening: [Lot], sequence: [Order], earlier: Int, later: Int) {
  require 0 <= earlier < later < sequence.size
  require finds_as_read(opening, sequence[..earlier], sequence[earlier])
  require finds_as_read(opening, sequence[..later], sequence[later])
  claim not share_a_version(sequence[earlier], sequence[later])

  prove every line in sequence[earlier].lines {
    times_taken(sequence[..earlier], Int(line.lot)) < times_taken(sequence[..later], Int(line.lot))
  }
}
