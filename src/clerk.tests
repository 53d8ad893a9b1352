import ./helpers { committed_after, verdict_of }
import ./orders { Version, Want }
import ./roster { ServerId }

fn reply(number: TryNumber, version: Version, boxes: Count = 9, from: Int = 0) -> Message {
  :reading(Reading { lot: LotId(from), boxes, version }, number)
}

fn answered_clerk(server: ServerId) -> Clerk {
  request = Request { shade: "ivory", demand: :named([Want { lot: LotId(0), boxes: 1 }]) }
  var clerk = Clerk.new(OrderId(0), request, Frozen.of(Roster.new([[server]])))
  var outbox = Outbox.new(:clerk(OrderId(0)))
  clerk.receive(reply(1, 0), edit outbox)
  clerk.confirm(edit outbox)
  clerk.receive(:answer(1, committed_after([])), edit outbox)
  expect clerk.outcome() is not none
  clerk
}

test "a clerk that has its answer keeps nothing of its roster" {
  expect answered_clerk(ServerId.first(0)) == answered_clerk(ServerId.first(1))
}

const lot = LotId(0)
const outdated: Verdict = :rejected(lot, :outdated(0, 1))

fn Clerk.replies(edit self, message: Message) -> List<Message> {
  var outbox = Outbox.new(:clerk(@id))
  @receive(message, edit outbox)
  outbox.envelopes.map(envelope => envelope.message)
}

// It has placed its first try, on version 0.
fn waiting_clerk(tries: TryNumber) -> Clerk {
  request = Request { shade: "ivory", demand: :named([Want { lot, boxes: 1 }]), tries }
  var clerk = Clerk.new(OrderId(0), request, Frozen.of(Roster.new([[ServerId.first(0)]])))
  var outbox = Outbox.new(:clerk(OrderId(0)))
  clerk.confirm(edit outbox)
  expect clerk.replies(reply(1, 0)) is [:prepare(_)]
  clerk
}

test "an outdated order is read and placed again, until its tries run out" {
  var clerk = waiting_clerk(2)
  expect clerk.replies(:answer(1, outdated)) == [:read(lot, 2)]
  expect clerk.replies(reply(2, 1)) is [:prepare(ticket)]
    and ticket.order.try_number == 2
    and ticket.line().version == 1
  expect clerk.outcome() is none

  last: Verdict = :rejected(lot, :outdated(1, 2))
  expect clerk.replies(:answer(2, last)) == []
  expect verdict_of(clerk.outcome()) == last
}

test "a commit, a shortage and a wrong shade are final" {
  var clerk = waiting_clerk(2)
  verdict: Verdict =
    each(committed_after([]), :rejected(lot, :short(0)), :rejected(lot, :wrong_shade))
  expect clerk.replies(:answer(1, verdict)) == []
  expect clerk.replies(:answer(1, outdated)) == []
  expect verdict_of(clerk.outcome()) == verdict
}

test "delayed replies to an earlier try change nothing" {
  var clerk = waiting_clerk(3)
  _ = clerk.replies(:answer(1, outdated))
  if each(false, true) { _ = clerk.replies(reply(2, 1)) }

  before = copy clerk
  delayed: Message = each(reply(1, 0), :answer(1, outdated), :answer(1, :rejected(lot, :short(0))))
  expect clerk.replies(delayed) == [] and clerk == before
}

// It wants 8 boxes from any of the first `count` lots, and has two tries.
fn choosing_clerk(count: Size) -> Clerk {
  lots = Frozen.of(List.filled_by(count, index => LotId(index)))
  request = Request { shade: "ivory", demand: :by_shade(8, lots), tries: 2 }
  roster = Roster.new([[ServerId.first(0)], [ServerId.first(1)]])
  var clerk = Clerk.new(OrderId(0), request, Frozen.of(roster))
  var outbox = Outbox.new(:clerk(OrderId(0)))
  clerk.confirm(edit outbox)
  clerk
}

test "a clerk chooses once it has read every lot, and reads them all again for a new try" {
  var clerk = choosing_clerk(2)
  expect clerk.replies(reply(1, 0, boxes: 30, from: 1)) == []
  expect clerk.replies(reply(1, 0, boxes: 10)) is [:prepare(first)]
    and first.order.lines == [orders.Line { lot, boxes: 8, version: 0 }]

  expect clerk.replies(:answer(1, outdated)) == [:read(LotId(0), 2), :read(LotId(1), 2)]
  expect clerk.replies(reply(2, 1, boxes: 5)) == []
  expect clerk.replies(reply(1, 0, boxes: 30, from: 1)) == []
  expect clerk.replies(reply(2, 3, boxes: 2, from: 1)) == []
  expect clerk.outcome() == :unplaced(2, 7) and clerk.roster is none
}

expect choosing_clerk(0).outcome() == :unplaced(1, 0)

fn Clerk.pending(self) -> List<Message> {
  var outbox = Outbox.new(:clerk(@id))
  @send_pending(edit outbox)
  outbox.envelopes.map(envelope => envelope.message)
}

test "a clerk that gives up while it reads is late at once, and places nothing" {
  var clerk = choosing_clerk(1)
  clerk.give_up()
  expect clerk.outcome() == :late(1) and clerk.roster is none
  expect clerk.pending() == [] and clerk.replies(reply(1, 0)) == []
  expect clerk.outcome() == :late(1)
}

test "a clerk that gives up on a placed try resends it, and is late if it's rejected at all" {
  var clerk = waiting_clerk(each(1, 2))
  placed = clerk.pending()
  clerk.give_up()
  expect clerk.outcome() is none and clerk.pending() == placed

  verdict: Verdict = each(outdated, :rejected(lot, :short(0)), :rejected(lot, :wrong_shade))
  expect clerk.replies(:answer(1, verdict)) == []
  expect clerk.outcome() == :late(1) and clerk.pending() == []
}

test "a try that was placed in time may still commit" {
  var clerk = waiting_clerk(2)
  clerk.give_up()
  expect clerk.replies(:answer(1, committed_after([]))) == []
  expect verdict_of(clerk.outcome()) == committed_after([])
}

test "an order that has its answer isn't given up" {
  var clerk = waiting_clerk(1)
  _ = clerk.replies(:answer(1, each(committed_after([]), outdated)))
  before = copy clerk
  clerk.give_up()
  expect clerk == before
}
