// The rules that an order's clerk follows. It reads the order's lots, hands the order to the first
// server of its chain, and waits for the answer. If that's outdated and the order has tries left,
// it starts again.
import ./messages { Envelope, Message, Outbox }
import ./orders { Line, LotId, Order, OrderId, Request, Ticket, TryNumber, Verdict, Version }
import ./roster { Roster }

// The order as it was placed on its last try, and what became of it.
pub data Outcome { order: Order, verdict: Verdict }

type Stage = reading(Map<LotId, Version>) | placed(Ticket) | answered(Outcome)

pub type Clerk {
  id: OrderId,
  request: Request,
  pub readonly roster: Frozen<Roster>?,
  try_number: TryNumber = 1,
  stage: Stage = :reading(Map()),
  is_confirmed: Bool = false,
}
  // What's placed is just what the customer asked for, and has confirmed.
  claim @is_confirmed or (@stage is :reading(_) and @try_number == 1)
  claim @try_number <= @request.tries
  claim if @stage is :placed(ticket) {
    ticket.order.id == @id
      and ticket.order.try_number == @try_number
      and ticket.order.is_for(@request)
      and ticket.step == 0
      and ticket.after.is_empty()
  }
  claim if @stage is :answered(outcome) {
    outcome.order.id == @id
      and outcome.order.try_number == @try_number
      and outcome.order.is_for(@request)
  }
  // An order ends as outdated only on its last try.
  claim if @stage is :answered(outcome) and outcome.verdict is :rejected(_, :outdated(_, _)) {
    @try_number == @request.tries
  }
  // Nobody tells an answered clerk of new rosters, so it mustn't keep an old one in memory.
  claim (@roster is none) == (@stage is :answered(_))
  // A try never changes once it's placed, and nor does the order's answer.
  claim every method {
    @id == old @id
      and @request == old @request
      and @try_number >= old @try_number
      and (if (old self).order() is some(order) and @try_number == old @try_number {
        @order() == order
      })
      and (if old @stage is :answered(_) { @stage == old @stage })
  }
  claim every method except [receive] { @try_number == old @try_number }

pub spec fn Clerk.order(self) -> Order? {
  match @stage {
    :reading(_) => none
    :placed(ticket) => ticket.order.value
    :answered(outcome) => outcome.order
  }
}

// Whether the clerk has placed its order on these versions, or else is right to keep waiting.
pub spec fn Clerk.goes_on_from(self, versions: SpecMap<LotId, Version>) -> Bool {
  match @stage {
    :reading(known) =>
      SpecMap.of(known) == versions and (not @is_confirmed or known.size < @request.wants.size)
    :placed(ticket) => every line in ticket.order.lines { versions.get(line.lot) == line.version }
    :answered(_) => false
  }
}

// The message's verdict, if it's on the try that the clerk is waiting for.
pub spec fn Clerk.verdict_in(self, message: Message) -> Verdict? {
  :answer(number, verdict) = message else return none
  if @stage is :placed(_) and number == @try_number { verdict } else { none }
}

// A clerk reads just its own lots, and hands its order only to the start of the chain.
pub spec fn Clerk.may_send(self, envelope: Envelope) -> Bool {
  match (envelope.to, envelope.message) {
    (:server(server), :read(lot, number)) => number == @try_number
      and @request.wants.any(want => want.lot == lot)
      and @roster is some(known)
      and known.ends_at(lot, server)
    (:server(server), :prepare(ticket)) => @stage == :placed(ticket)
      and @roster is some(known)
      and known.starts_at(ticket.line().lot, server)
    (:keeper, :heard(epoch)) => @roster is none or @roster?.epoch == epoch
    else => false
  }
}

// A new clerk sends its first reads at its first `retry`.
pub fn Clerk.new(id: OrderId, take request: Request, roster: Frozen<Roster>) -> Clerk {
  claim result.id == id and result.request == request and not result.is_confirmed

  Clerk { id, request, roster }
}

pub fn Clerk.outcome(self) -> read Outcome? {
  claim if result is some(outcome) {
    @stage == :answered(outcome)
  } else {
    @stage is not :answered(_)
  }

  if @stage is :answered(outcome) { outcome } else { none }
}

// The customer says to go ahead. By now, what the clerk has read may be outdated.
pub fn Clerk.confirm(edit self, edit outbox: Outbox) {
  claim @outcome() == (old self).outcome()
  claim if old @stage is :reading(versions) { @goes_on_from(SpecMap.of(versions)) }
  claim @is_confirmed
  claim every envelope in outbox.since(old outbox) { @may_send(envelope) }

  @is_confirmed = true
  @place_if_ready(edit outbox)
}

pub fn Clerk.receive(edit self, message: Message, edit outbox: Outbox) {
  spec answer = (old self).verdict_in(message)
  spec tries_again =
    answer is some(:rejected(_, :outdated(_, _))) and old @try_number < (old @request).tries

  // A new try starts exactly when the one before is rejected as outdated and isn't the last. It
  // keeps nothing that was read, and asks for every lot at once.
  claim @try_number == old @try_number + if tries_again { 1 } else { 0 }
  claim if tries_again {
    @stage is :reading(versions) and versions.is_empty() and every want in @request.wants {
      any envelope in outbox.since(old outbox) { envelope.message == :read(want.lot, @try_number) }
    }
  }

  // Otherwise the outcome is the first answer that comes back for this try.
  claim if answer is some(verdict) and not tries_again {
    @outcome()?.verdict == verdict
  } else {
    @outcome() == (old self).outcome()
  }

  // A try is based on the first version of each lot that comes in reply to its own reads.
  claim if old @stage is :reading(versions) {
    if message is :version(lot, number, version)
        and number == @try_number
        and not versions.has(lot) {
      @goes_on_from(SpecMap.of(versions).with_entry(lot, version))
    } else {
      @stage == old @stage
    }
  }

  claim @is_confirmed == old @is_confirmed
  claim if message is :announce(announced) {
    outbox.since(old outbox) is [reply]
      and reply.message is :heard(epoch)
      and epoch >= announced.epoch
  }

  claim every envelope in outbox.since(old outbox) { @may_send(envelope) }

  match message {
    // A late reply to an earlier try could be stale, or end a try that it isn't about.
    :version(_, number, _) | :answer(number, _) if number != @try_number => {}
    :version(lot, _, version) => if edit @stage is :reading(versions) and not versions.has(lot) {
      versions[lot] = version
      @place_if_ready(edit outbox)
    }
    :answer(_, verdict) => if @stage is :placed(ticket) {
      if verdict is :rejected(_, :outdated(_, _)) and @try_number < @request.tries {
        @try_number += 1
        @stage = :reading(Map())
        @retry(edit outbox)
      } else {
        @stage = :answered(Outcome { order: copy ticket.order.value, verdict })
        @roster = none
      }
    }
    :announce(announced) => {
      if edit @roster is some(known) { roster.adopt(edit known, announced) }
      outbox.send(:keeper, :heard(@roster?.epoch else announced.epoch))
    }
    else => panic("a clerk was sent a message for another kind of node")
  }
}

// Sends whatever still lacks a reply. Reads go to the tails, which are the first to hear of a
// commit.
pub fn Clerk.retry(self, edit outbox: Outbox) {
  claim outbox.follows(old outbox)
  claim every envelope in outbox.since(old outbox) { @may_send(envelope) }
  claim match @stage {
    :reading(versions) => every want in @request.wants {
      versions.has(want.lot) or any envelope in outbox.since(old outbox) {
        envelope.message == :read(want.lot, @try_number)
      }
    }
    :placed(ticket) => any envelope in outbox.since(old outbox) {
      envelope.message == :prepare(ticket)
    }
    :answered(_) => outbox.since(old outbox).is_empty()
  }

  known = @roster else return
  match @stage {
    :reading(versions) => for want in @request.wants {
      if not versions.has(want.lot) {
        outbox.send(:server(known.tail(want.lot)), :read(want.lot, @try_number))
      }
    }
    :placed(ticket) => outbox.send(:server(known.head(ticket.line().lot)), :prepare(ticket))
    :answered(_) => {}
  }
}

fn Clerk.place_if_ready(edit self, edit outbox: Outbox) {
  :reading(versions) = @stage else return
  if not @is_confirmed or versions.size < @request.wants.size { return }

  lines = @request.wants.map(want => Line {
    lot: want.lot,
    boxes: want.boxes,
    version: versions[want.lot],
  })

  order = Order { id: @id, try_number: @try_number, shade: @request.shade, lines }
  @stage = :placed(Ticket.new(order))
  @retry(edit outbox)
}
