import ./helpers { committed_after, verdict_of }
import ./orders { Quantity, Verdict, Want }

// Three lots of 10 boxes, on two servers each. The last is of another shade.
fn three_lots() -> Cluster {
  lots = ["ivory", "ivory", "slate"].map(shade => Lot.new(shade, 10))
  Cluster.new(lots, [
    [ServerId.first(0), ServerId.first(1)],
    [ServerId.first(2), ServerId.first(0)],
    [ServerId.first(3), ServerId.first(4)],
  ])
}

fn ivory(wants: [(Int, Quantity)]) -> Request {
  named = wants.map(((lot, boxes)) => Want { lot: LotId(lot), boxes })
  Request { shade: "ivory", demand: :named(named) }
}

// Delivers these messages and all that follow from them, in order, and returns them all.
fn Cluster.drain(edit self, take envelopes: List<Envelope>) -> List<Envelope> {
  var next = 0
  while envelopes.get(next) is some(envelope) {
    envelopes.append(@deliver(envelope).replies)
    next += 1
  }

  envelopes
}

fn Cluster.read(edit self, id: Int, request: Request) { _ = @drain(@open(OrderId(id), request)) }

fn Cluster.place(edit self, id: Int) -> Verdict? {
  _ = @drain(@confirm(OrderId(id)))
  @verdict(id)
}

fn Cluster.verdict(self, id: Int) -> Verdict? { verdict_of(@outcome(OrderId(id))) }

fn Cluster.boxes(self) -> List<List<Int>> {
  List.filled_by(3, lot => @copies(LotId(lot)).map(each => each.boxes))
}

test "an order takes from every replica of its lots, and the next one comes after it" {
  var cluster = three_lots()
  cluster.read(0, ivory([(0, 4), (1, 5)]))
  expect cluster.place(0) == committed_after([])
  cluster.read(1, ivory([(1, 5)]))
  expect cluster.place(1) == committed_after([OrderId(0)])
  expect cluster.boxes() == [[6, 6], [0, 0], [10, 10]]
}

test "an order that its last lot refuses takes nothing, and leaves its first lot free" {
  var cluster = three_lots()
  cluster.read(0, ivory([(0, 4), (1, 11)]))
  expect cluster.place(0) == :rejected(LotId(1), :short(10))
  cluster.read(1, ivory([(0, 4), (2, 1)]))
  expect cluster.place(1) == :rejected(LotId(2), :wrong_shade)
  expect cluster.boxes() == [[10, 10], [10, 10], [10, 10]]
}

test "of two orders that race on the same versions, one commits and the other is outdated" {
  var cluster = three_lots()
  cluster.read(0, ivory([(0, 1), (1, 1)]))
  cluster.read(1, ivory([(1, 2)]))
  _ = cluster.drain(cluster.confirm(OrderId(0)) + cluster.confirm(OrderId(1)))
  expect cluster.verdict(0) == :rejected(LotId(1), :outdated(0, 1))
  expect cluster.verdict(1) == committed_after([])
  expect cluster.boxes() == [[10, 10], [8, 8], [10, 10]]
}

test "a clerk asks again for just what was lost, and is quiet once it has its answer" {
  var cluster = three_lots()
  clerk: Address = :clerk(OrderId(0))
  reads = cluster.open(OrderId(0), ivory([(0, 1), (1, 1)]))
  expect cluster.confirm(OrderId(0)) == []
  _ = cluster.drain([reads[0]])
  expect cluster.send_pending(clerk) == [reads[1]]

  _ = cluster.drain(cluster.send_pending(clerk))
  expect cluster.verdict(0) == committed_after([])
  expect cluster.send_pending(clerk) == []
}

// Loses nothing from here on, and runs every timer until nothing more is sent.
fn Cluster.recover(edit self) {
  loop {
    nodes = @servers.map((id, _) => Address.server(id)) + @clerks.map((id, _) => Address.clerk(id))
    pending = @send_pending(:keeper) + nodes.flat_map(node => @send_pending(node))
    if @drain(pending).is_empty() { return }
  }
}

test "an order commits once, whichever server of its chain fails, and at whatever hop" {
  var cluster = three_lots()
  cluster.read(0, ivory([(0, 4), (1, 5)]))
  var in_flight = cluster.confirm(OrderId(0))
  for _ in 0..each(0..=8) {
    in_flight = in_flight.flat_map(envelope => cluster.deliver(envelope).replies)
  }

  failed = ServerId.first(each(0, 1, 2))
  cluster.crash(failed)
  _ = cluster.drain(cluster.replace(failed) + each(in_flight, []))
  cluster.recover()
  expect cluster.verdict(0) == committed_after([])
  expect cluster.boxes() == [[6, 6], [5, 5], [10, 10]]
}

test "a tail gives no copy until it has heard of its successor, and no lot's last copy can fail" {
  var cluster = three_lots()
  (head, tail) = (ServerId.first(3), ServerId.first(4))
  cluster.crash(head)
  expect not cluster.can_spare(head) and not cluster.can_spare(tail)

  fetches = cluster.replace(head).filter(envelope => envelope.message is :fetch(_))
  expect fetches.size == 1 and cluster.deliver(fetches[0]).replies == []
  expect not cluster.can_spare(tail)

  cluster.recover()
  expect cluster.can_spare(tail)
  expect cluster.keeper.roster.chain(LotId(2)) == [tail, head.replacement()]
}

test "verdicts and constraints outlive all of a lot's first servers" {
  var cluster = three_lots()
  cluster.read(0, ivory([(0, 4)]))
  placed = cluster.drain(cluster.confirm(OrderId(0)))[0]
  for seat in [0, 1] {
    cluster.crash(ServerId.first(seat))
    _ = cluster.replace(ServerId.first(seat))
    cluster.recover()
  }

  again = Envelope { ..placed, to: :server(ServerId.first(0).replacement()) }
  replies = cluster.deliver(again).replies
  expect replies.map(reply => reply.message) == [:answer(1, committed_after([]))]
  cluster.read(1, ivory([(0, 1)]))
  expect cluster.place(1) == committed_after([OrderId(0)])
  expect cluster.boxes()[0] == [5, 5]
}

test "an order that starts after another's answer isn't outdated by it, even at a new tail" {
  var cluster = three_lots()
  cluster.read(0, ivory([(0, 4), (1, 5)]))
  var delayed = cluster.confirm(OrderId(0))
  while delayed is not [Envelope { message: :settle(LotId(0), _, _), .. }] {
    delayed = delayed.flat_map(envelope => cluster.deliver(envelope).replies)
  }

  // While the commit is on its way to the first lot's tail, a new tail copies the hold.
  cluster.crash(ServerId.first(0))
  var copying = cluster.replace(ServerId.first(0))
  for _ in 0..2 {
    copying = copying.flat_map(envelope => cluster.deliver(envelope).replies)
  }

  expect cluster.replica(ServerId.first(0).replacement(), LotId(0))?.held is not none

  _ = cluster.drain(delayed)
  if cluster.verdict(0) is none { cluster.recover() }
  expect cluster.verdict(0) == committed_after([])

  cluster.read(1, ivory([(0, 1)]))
  _ = cluster.place(1)
  cluster.recover()
  expect cluster.verdict(1) == committed_after([OrderId(0)])
}

type Seat = Size where it <= 4
type Step = open_order | place_order | replace_server(Seat)

// A roster is as large as the plan, so memory would grow with each one that was left behind.
test "a quiet cluster keeps only the latest roster" (steps: List<Step>) {
  var cluster = three_lots(), placed = 0
  var seats = List.filled_by(5, seat => ServerId.first(seat))
  for step in steps {
    match step {
      :open_order => cluster.read(cluster.clerks.size, ivory([(0, 1), (1, 1)]))
      :place_order => if placed < cluster.clerks.size {
        _ = cluster.place(placed)
        placed += 1
      }
      :replace_server(seat) => {
        cluster.crash(seats[seat])
        _ = cluster.replace(seats[seat])
        seats[seat] = seats[seat].replacement()
      }
    }

    cluster.recover()
    epochs = cluster.servers.map((_, server) => server.roster.epoch)
      + cluster.clerks.filter_map((_, clerk) => clerk.roster?.epoch)
    expect Set.of(epochs) == Set.of([cluster.keeper.roster.epoch])
  }
}
