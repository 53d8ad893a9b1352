import ./helpers { committed_after, verdict_of }
import ./orders { Demand, Version, Want }
import ./roster { ServerId }

const lot = LotId(0)
const one_box: Demand = :named([Want { lot, boxes: 1 }])
const outdated: Verdict = :rejected(lot, :outdated(0, 1))

fn reply(number: TryNumber, version: Version, boxes: Count = 9, from: Int = 0) -> Message {
  :reading(Reading { lot: LotId(from), boxes, version }, number)
}

// There are two lots, each on a server of its own.
fn new_clerk(demand: Demand, tries: TryNumber = 1, seats: [Size] = [0, 1]) -> Clerk {
  roster = Roster.new(seats.map(seat => [ServerId.first(seat)]))
  Clerk.new(OrderId(0), Request { shade: "ivory", demand, tries }, Frozen.of(roster))
}

fn Clerk.go_ahead(edit self) {
  var outbox = Outbox.new(:clerk(@id))
  @confirm(edit outbox)
}

fn Clerk.replies(edit self, message: Message) -> List<Message> {
  var outbox = Outbox.new(:clerk(@id))
  @receive(message, edit outbox)
  outbox.envelopes.map(envelope => envelope.message)
}

fn Clerk.pending(self) -> List<Message> {
  var outbox = Outbox.new(:clerk(@id))
  @send_pending(edit outbox)
  outbox.envelopes.map(envelope => envelope.message)
}

// It has placed its first try, on version 0.
fn waiting_clerk(tries: TryNumber) -> Clerk {
  var clerk = new_clerk(one_box, tries)
  clerk.go_ahead()
  expect clerk.replies(reply(1, 0)) is [:prepare(_)]
  clerk
}

// It wants 8 boxes from any of the first `count` lots, and has two tries.
fn choosing_clerk(count: Size) -> Clerk {
  var clerk = new_clerk(:by_shade(8, Frozen.of(List.filled_by(count, index => LotId(index)))), 2)
  clerk.go_ahead()
  clerk
}

test "a clerk that has its answer keeps nothing of its roster" {
  var clerks = [new_clerk(one_box, seats: [0, 1]), new_clerk(one_box, seats: [1, 0])]
  for edit clerk in clerks {
    _ = clerk.replies(reply(1, 0))
    clerk.go_ahead()
    _ = clerk.replies(:answer(1, committed_after([])))
    expect clerk.outcome() is not none
  }

  expect clerks[0] == clerks[1]
}

test "an outdated order is read and placed again, until its tries run out" {
  var clerk = waiting_clerk(2)
  expect clerk.replies(:answer(1, outdated)) == [:read(lot, 2)]
  expect clerk.replies(reply(2, 1)) is [:prepare(ticket)]
    and ticket.order.try_number == 2
    and ticket.line().version == 1
  expect clerk.outcome() is none

  last: Verdict = :rejected(lot, :outdated(1, 2))
  expect clerk.replies(:answer(2, last)) == []
  expect verdict_of(clerk.outcome()) == last
}

test "a commit, a shortage and a wrong shade are final" {
  var clerk = waiting_clerk(2)
  verdict: Verdict =
    each(committed_after([]), :rejected(lot, :short(0)), :rejected(lot, :wrong_shade))
  expect clerk.replies(:answer(1, verdict)) == []
  expect clerk.replies(:answer(1, outdated)) == []
  expect verdict_of(clerk.outcome()) == verdict
}

test "delayed replies to an earlier try change nothing" {
  var clerk = waiting_clerk(3)
  _ = clerk.replies(:answer(1, outdated))
  if each(false, true) { _ = clerk.replies(reply(2, 1)) }

  before = copy clerk
  delayed: Message = each(reply(1, 0), :answer(1, outdated), :answer(1, :rejected(lot, :short(0))))
  expect clerk.replies(delayed) == [] and clerk == before
}

test "a clerk chooses once it has read every lot, and reads them all again for a new try" {
  var clerk = choosing_clerk(2)
  expect clerk.replies(reply(1, 0, boxes: 30, from: 1)) == []
  expect clerk.replies(reply(1, 0, boxes: 10)) is [:prepare(first)]
    and first.order.lines == [orders.Line { lot, boxes: 8, version: 0 }]

  expect clerk.replies(:answer(1, outdated)) == [:read(LotId(0), 2), :read(LotId(1), 2)]
  expect clerk.replies(reply(2, 1, boxes: 5)) == []
  expect clerk.replies(reply(1, 0, boxes: 30, from: 1)) == []
  expect clerk.replies(reply(2, 3, boxes: 2, from: 1)) == []
  expect clerk.outcome() == :unplaced(2, 7) and clerk.roster is none
}

expect choosing_clerk(0).outcome() == :unplaced(1, 0)

test "a clerk that gives up while it reads is late at once, and places nothing" {
  var clerk = choosing_clerk(1)
  clerk.give_up()
  expect clerk.outcome() == :late(1) and clerk.roster is none
  expect clerk.pending() == [] and clerk.replies(reply(1, 0)) == []
  expect clerk.outcome() == :late(1)
}

test "a clerk that gives up on a placed try resends it, and is late if it's rejected at all" {
  var clerk = waiting_clerk(each(1, 2))
  placed = clerk.pending()
  clerk.give_up()
  expect clerk.outcome() is none and clerk.pending() == placed

  verdict: Verdict = each(outdated, :rejected(lot, :short(0)), :rejected(lot, :wrong_shade))
  expect clerk.replies(:answer(1, verdict)) == []
  expect clerk.outcome() == :late(1) and clerk.pending() == []
}

test "a try that was placed in time may still commit" {
  var clerk = waiting_clerk(2)
  clerk.give_up()
  expect clerk.replies(:answer(1, committed_after([]))) == []
  expect verdict_of(clerk.outcome()) == committed_after([])
}

test "an order that has its answer isn't given up" {
  var clerk = waiting_clerk(1)
  _ = clerk.replies(:answer(1, each(committed_after([]), outdated)))
  before = copy clerk
  clerk.give_up()
  expect clerk == before
}
