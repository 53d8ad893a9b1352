import ./orders { Want }
import ./roster { ServerId }

fn answered_clerk(server: ServerId) -> Clerk {
  request = Request { shade: "ivory", wants: [Want { lot: LotId(0), boxes: 1 }] }
  var clerk = Clerk.new(OrderId(0), request, Frozen.of(Roster.new([[server]])))
  var outbox = Outbox.new(:clerk(OrderId(0)))
  clerk.receive(:version(LotId(0), 1, 0), edit outbox)
  clerk.confirm(edit outbox)
  clerk.receive(:answer(1, :committed([])), edit outbox)
  expect clerk.outcome() is not none
  clerk
}

test "a clerk that has its answer keeps nothing of its roster" {
  expect answered_clerk(ServerId.first(0)) == answered_clerk(ServerId.first(1))
}

const lot = LotId(0)
const outdated: Verdict = :rejected(lot, :outdated(0, 1))

fn Clerk.replies(edit self, message: Message) -> List<Message> {
  var outbox = Outbox.new(:clerk(@id))
  @receive(message, edit outbox)
  outbox.envelopes.map(envelope => envelope.message)
}

// It has placed its first try, on version 0.
fn waiting_clerk(tries: TryNumber) -> Clerk {
  request = Request { shade: "ivory", wants: [Want { lot, boxes: 1 }], tries }
  var clerk = Clerk.new(OrderId(0), request, Frozen.of(Roster.new([[ServerId.first(0)]])))
  var outbox = Outbox.new(:clerk(OrderId(0)))
  clerk.confirm(edit outbox)
  expect clerk.replies(:version(lot, 1, 0)) is [:prepare(_)]
  clerk
}

test "an outdated order is read and placed again, until its tries run out" {
  var clerk = waiting_clerk(2)
  expect clerk.replies(:answer(1, outdated)) == [:read(lot, 2)]
  expect clerk.replies(:version(lot, 2, 1)) is [:prepare(ticket)]
    and ticket.order.try_number == 2
    and ticket.line().version == 1
  expect clerk.outcome() is none

  last: Verdict = :rejected(lot, :outdated(1, 2))
  expect clerk.replies(:answer(2, last)) == []
  expect clerk.outcome()?.verdict == last
}

test "a commit, a shortage and a wrong shade are final" {
  var clerk = waiting_clerk(2)
  verdict: Verdict = each(:committed([]), :rejected(lot, :short(0)), :rejected(lot, :wrong_shade))
  expect clerk.replies(:answer(1, verdict)) == []
  expect clerk.replies(:answer(1, outdated)) == []
  expect clerk.outcome()?.verdict == verdict
}

test "late replies to an earlier try change nothing" {
  var clerk = waiting_clerk(3)
  _ = clerk.replies(:answer(1, outdated))
  if each(false, true) { _ = clerk.replies(:version(lot, 2, 1)) }

  before = copy clerk
  late: Message =
    each(:version(lot, 1, 0), :answer(1, outdated), :answer(1, :rejected(lot, :short(0))))
  expect clerk.replies(late) == [] and clerk == before
}
