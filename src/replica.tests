import ./helpers { committed_after, constraints_of, first_try }
import ./orders { Line, LotId, Order, Quantity, Version }

const committed: Verdict = committed_after([])
const rejected_elsewhere: Verdict = :rejected(LotId(1), :wrong_shade)

fn ten_boxes() -> Replica { Replica.new(Lot.new("ivory", 10)) }

fn ticket(id: Size, boxes: Quantity, version: Version) -> Ticket {
  lines: List<Line> = [Line { lot: LotId(0), boxes, version }]
  Ticket.new(Order { id: OrderId(id), shade: "ivory", lines })
}

// Holds the lot for order 1, which wants 4 boxes.
fn held_replica() -> Replica {
  var replica = ten_boxes()
  expect replica.offer(ticket(1, 4, 0)) == :pass(ticket(1, 4, 0))
  replica
}

test "boxes are taken on the way back, and only once" {
  var replica = held_replica()
  expect replica.offer(ticket(1, 4, 0)) == :wait
  expect replica.lot.boxes == 10

  expect replica.settle(first_try(1), committed) == Release { ticket: ticket(1, 4, 0), waiting: [] }
  expect replica.settle(first_try(1), committed) is none
  expect replica.offer(ticket(1, 4, 0)) == :answer(committed)
  expect replica.lot.boxes == 6
}

test "an overlapping order waits, and is outdated if the first one commits" {
  var replica = held_replica()
  expect replica.offer(ticket(2, 1, 0)) == :wait
  expect replica.settle(first_try(2), committed) is none
  expect replica.settle(first_try(1), committed)?.waiting == [ticket(2, 1, 0)]
  expect replica.offer(ticket(2, 1, 0)) == :answer(:rejected(LotId(0), :outdated(0, 1)))
}

test "overlapping orders get their turns as they arrived, if the first one is rejected" {
  var replica = held_replica()
  for id in [3, 2, 3] { expect replica.offer(ticket(id, 10, 0)) == :wait }
  expect replica.settle(first_try(1), rejected_elsewhere)?.waiting
    == [ticket(3, 10, 0), ticket(2, 10, 0)]
  expect replica.offer(ticket(3, 10, 0)) is :pass(_)
}

test "an order that read a newer version waits for it, and comes after the order that made it" {
  var replica = held_replica()
  expect replica.offer(ticket(2, 6, 1)) == :wait
  _ = replica.settle(first_try(1), committed)
  expect replica.offer(ticket(2, 6, 1))
    == :pass(Ticket { ..ticket(2, 6, 1), after: constraints_of([OrderId(1)]) })
}

test "a repeated order gets the same reason, even after the lot has changed" {
  var replica = held_replica()
  short: Response = :answer(:rejected(LotId(0), :short(10)))
  expect replica.offer(ticket(2, 11, 0)) == short
  _ = replica.settle(first_try(1), committed)
  expect replica.offer(ticket(2, 11, 0)) == short
}

test "a copy has the hold, but not the orders behind it" {
  var replica = held_replica()
  _ = replica.offer(ticket(2, 1, 0))
  var successor = replica.copy_for_successor()
  expect successor.settle(first_try(1), committed)
    == Release { ticket: ticket(1, 4, 0), waiting: [] }
}
