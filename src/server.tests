import ./helpers { committed_after }
import ./messages { Envelope }
import ./orders { Line, Order, OrderId }
import ./stock { Lot }

const first_lot = LotId(0)
const second_lot = LotId(1)
const order = OrderId(7)
const first_try = TryId { order, number: 1 }
const committed: Verdict = committed_after([])

// Servers 0 and 1 hold the first lot, and servers 2 and 3 hold the second.
fn server(number: Size) -> Server {
  roster =
    Roster.new([[ServerId.first(0), ServerId.first(1)], [ServerId.first(2), ServerId.first(3)]])
  replicas = Map.of_pairs([(LotId(number / 2), Replica.new(Lot.new("ivory", 10)))])
  Server.new(ServerId.first(number), replicas, Frozen.of(roster))
}

fn ticket(step: Size, id: OrderId = order, second_boxes: orders.Quantity = 5) -> Ticket {
  lines: List<Line> = [
    Line { lot: first_lot, boxes: 4, version: 0 },
    Line { lot: second_lot, boxes: second_boxes, version: 0 },
  ]
  Ticket { ..Ticket.new(Order { id, shade: "ivory", lines }), step }
}

fn node(number: Size) -> Address { :server(ServerId.first(number)) }

fn to_server(number: Size, take message: Message) -> List<(Address, Message)> {
  [(node(number), message)]
}

fn sent(outbox: Outbox) -> List<(Address, Message)> {
  outbox.envelopes.map(envelope => (envelope.to, envelope.message))
}

fn Server.replies(
  edit self,
  message: Message,
  from: Address = :clerk(order),
) -> List<(Address, Message)> {
  var outbox = Outbox.new(:server(@id))
  @receive(from, message, edit outbox)
  sent(outbox)
}

fn Server.pending(self) -> List<(Address, Message)> {
  var outbox = Outbox.new(:server(@id))
  @send_pending(edit outbox)
  sent(outbox)
}

test "an order goes out through each replica of each lot, and commits on the way back" {
  var servers = List.filled_by(4, number => server(number))
  expect servers[0].replies(:prepare(ticket(0))) == to_server(1, :prepare(ticket(0)))
  expect servers[1].replies(:prepare(ticket(0))) == to_server(2, :prepare(ticket(1)))
  expect servers[2].replies(:prepare(ticket(1))) == to_server(3, :prepare(ticket(1)))

  second: Message = :settle(second_lot, first_try, committed)
  first: Message = :settle(first_lot, first_try, committed)
  expect servers[3].replies(:prepare(ticket(1))) == to_server(2, second)
  expect servers[2].replies(second, from: node(3)) == to_server(1, first)
  expect servers[1].replies(first, from: node(2)) == to_server(0, first)
  expect servers[0].replies(first, from: node(1)) == [(:clerk(order), :answer(1, committed))]
  expect servers.map(each => each.replicas.values()[0].lot.boxes) == [6, 6, 5, 5]
}

test "an order turns back at the lot that refuses it" {
  var head = server(2)
  expect head.replies(:prepare(ticket(1, second_boxes: 11)))
    == to_server(1, :settle(first_lot, first_try, :rejected(second_lot, :short(10))))
}

test "a held order is sent again until its verdict comes, and then the next one goes" {
  var head = server(0)
  _ = head.replies(:prepare(ticket(0)))
  expect head.replies(:prepare(ticket(0, OrderId(8)))) == []
  expect head.pending() == to_server(1, :prepare(ticket(0)))

  rejected: Verdict = :rejected(second_lot, :wrong_shade)
  next = to_server(1, :prepare(ticket(0, OrderId(8))))
  expect head.replies(:settle(first_lot, first_try, rejected), from: node(1))
    == [(:clerk(order), :answer(1, rejected)), next[0]]
  expect head.pending() == next
}

test "a read gives the committed count and version, and not a held order's" {
  var tail = server(1)
  _ = tail.replies(:prepare(ticket(0)))
  expect tail.replies(:read(first_lot, 2))
    == [(:clerk(order), :reading(Reading { lot: first_lot, boxes: 10, version: 0 }, 2))]
  _ = tail.replies(:settle(first_lot, first_try, committed), from: node(2))
  expect tail.replies(:read(first_lot, 2))
    == [(:clerk(order), :reading(Reading { lot: first_lot, boxes: 6, version: 1 }, 2))]
}

test "a verdict says which try it's on, and a delayed one doesn't settle the next try" {
  var head = server(0)
  rejected: Verdict = :rejected(second_lot, :outdated(0, 1))
  _ = head.replies(:prepare(ticket(0)))
  _ = head.replies(:settle(first_lot, first_try, rejected), from: node(1))

  again = Ticket.new(Order { ..ticket(0).order.value, try_number: 2 })
  expect head.replies(:prepare(again)) == to_server(1, :prepare(again))
  expect head.replies(:settle(first_lot, first_try, rejected), from: node(1)) == []
  expect head.replies(:prepare(ticket(0))) == [(:clerk(order), :answer(1, rejected))]
  expect head.replies(:settle(first_lot, again.try_id(), committed), from: node(1))
    == [(:clerk(order), :answer(2, committed))]
  expect head.replicas[first_lot].lot.boxes == 6
}
