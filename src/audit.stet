// Finds a one-at-a-time order for a run that has ended, and checks that it explains the stock.
import graph
import ./clerk { Outcome }
import ./orders { Line, LotId, Order, OrderId }
import ./stock { Lot }

// Any of these means that the nodes' rules have a bug.
pub type Violation =
  | cycle                   // Some orders each have to come before the other.
  | cannot_replay(OrderId)  // A committed order can't be filled at its turn.
  | stock_differs(LotId)    // A replica doesn't have what the replay leaves.

// Returns the committed orders, in a sequence that takes the lots from `opening` to what each of
// their replicas has in `copies`.
pub fn one_at_a_time(opening: [Lot], outcomes: [Outcome], copies: [List<Lot>]) -> List<Order> {
  require copies.size == opening.size
  require every id, outcome in outcomes { Int(outcome.order.id) == id }
  claim if succeeds { lists_each_commit_once(outcomes, result) }

  claim if succeeds {
    every lot in 0..opening.size {
      every held in copies[lot] { held.boxes == opening[lot].boxes - boxes_taken(result, lot) }
    }
  }

  sequence = follow_constraints(outcomes)
  stock = replay(opening, sequence)
  for lot, replayed in stock {
    if copies[lot].any(held => held != replayed) { fail Violation.stock_differs(LotId(lot)) }
  }

  sequence
}

pub spec fn lists_each_commit_once(outcomes: [Outcome], sequence: [Order]) -> Bool {
  sequence.all_distinct(order => order.id)
    and (every outcome in outcomes {
      if outcome.verdict is :committed(_) { sequence.has(outcome.order) }
    })
    and every order in sequence {
      outcomes.get(Int(order.id)) is some(outcome)
        and outcome.order == order
        and outcome.verdict is :committed(_)
    }
}

pub spec fn boxes_taken(sequence: [Order], lot: Int) -> Int {
  sequence.sum(order => boxes_in(order.lines, lot))
}

pub spec fn boxes_in(lines: [Line], lot: Int) -> Int {
  lines.sum(line => if Int(line.lot) == lot { line.boxes } else { 0 })
}

// This goes only by the constraints that the orders gathered, and not by the simulator's clock.
fn follow_constraints(outcomes: [Outcome]) -> List<Order> {
  proved require every id, outcome in outcomes { Int(outcome.order.id) == id }
  claim if succeeds { lists_each_commit_once(outcomes, result) }

  earlier = outcomes.map(outcome => match outcome.verdict {
    :committed(after) => after.map(id => Int(id))
    :rejected(_, _) => []
  })

  sorted = graph.Graph.of_lists(earlier).reverse_toposort() catch _ { fail Violation.cycle }
  prove every n in range_list(0, outcomes.size) { sorted.map(id => Int(id)).has(n) }
  proof pigeonhole(range_list(0, outcomes.size), n => n, sorted.map(id => Int(id)))
  prove sorted.all_distinct(id => id)
  sorted.filter(id => outcomes[id].verdict is :committed(_)).map(id => outcomes[id].order)
}

// Fills each order whole, by itself. It has to find its lots just as it read them.
fn replay(opening: [Lot], sequence: [Order]) -> List<Lot> {
  claim if succeeds {
    result.size == opening.size and every lot in 0..opening.size {
      result[lot].boxes == opening[lot].boxes - boxes_taken(sequence, lot)
    }
  }

  var stock = copy opening
  for order in sequence { fill(edit stock, order) }

  stock
}

fn fill(edit stock: [Lot], order: Order) {
  claim if succeeds {
    every lot in 0..stock.size {
      stock[lot].boxes == (old stock)[lot].boxes - boxes_in(order.lines, lot)
    }
  }

  for line in order.lines {
    edit lot = stock[Int(line.lot)]
    if lot.refusal(order.shade, line) is not none { fail Violation.cannot_replay(order.id) }
    lot.fill(order.shade, line)
  }
}
