// The rules that an order's clerk follows. It reads the lots, chooses among them if the order names
// none, hands the order to the first server of its chain, and waits for the answer. If that's
// outdated and the order has tries left, it starts again, unless its time has run out.
import ./choice { Choice }
import ./messages { Envelope, Message, Outbox }
import ./orders { LotId, Order, OrderId, Request, Ticket, TryNumber, Verdict }
import ./roster { Roster }
import ./stock { Count, Reading }

// How an order's last try ended.
pub type Outcome =
  | decided(Order, Verdict)
  | unplaced(TryNumber, has: Count)  // The lots of its shade had too few boxes between them.
  | late(TryNumber)  // The time ran out, and this try was never placed or was rejected.

// Returns the order as it was placed, if it committed.
pub fn Outcome.commit(self) -> read Order? {
  if self is :decided(order, :committed(_)) { order } else { none }
}

type Stage = reading(Map<LotId, Reading>) | placed(Ticket) | answered(Outcome)

pub type Clerk {
  id: OrderId,
  request: Request,
  pub readonly roster: Frozen<Roster>?,
  pub readonly try_number: TryNumber = 1,
  stage: Stage = :reading(Map()),
  is_confirmed: Bool = false,
  is_out_of_time: Bool = false,  // The time ran out before the order had its answer.
}
  // What's placed is just what the customer asked for, and has confirmed.
  claim @is_confirmed or (@stage is :reading(_) | :answered(:late(_)) and @try_number == 1)
  claim @try_number <= @request.tries
  claim if @stage is :placed(ticket) {
    ticket.order.id == @id
      and ticket.order.try_number == @try_number
      and ticket.order.is_for(@request)
      and ticket.step == 0
      and ticket.after.ids().is_empty()
  }
  claim if @stage is :answered(:decided(order, _)) {
    order.id == @id and order.try_number == @try_number and order.is_for(@request)
  }
  claim if @stage is :answered(:unplaced(number, has)) {
    number == @try_number and @request.demand is :by_shade(boxes, _) and has < boxes
  }
  // An order is late only if its time ran out. Any other that ran out of time has placed a try,
  // which is still undecided or has committed.
  claim if @stage is :answered(:late(number)) {
    @is_out_of_time and number == @try_number
  } else {
    not @is_out_of_time or @stage is :placed(_) | :answered(:decided(_, :committed(_)))
  }
  // An order ends as outdated only on its last try.
  claim if @stage is :answered(:decided(_, :rejected(_, :outdated(_, _)))) {
    @try_number == @request.tries
  }
  claim if @stage is :reading(readings) {
    every lot, reading in readings { reading.lot == lot }
  }
  // Nobody tells an answered clerk of new rosters, so it mustn't keep an old one in memory.
  claim (@roster is none) == (@stage is :answered(_))
  // A try never changes once it's placed, and nor does the order's answer.
  claim every method {
    @id == old @id
      and @request == old @request
      and @try_number >= old @try_number
      and (if (old self).order() is some(order) and @try_number == old @try_number {
        @order() == order or @stage is :answered(:late(_))
      })
      and (if old @stage is :answered(_) { @stage == old @stage })
  }
  claim every method except [receive, take_verdict] { @try_number == old @try_number }
  // Only a verdict ends a try that has been placed.
  claim every method except [receive, take_verdict] {
    if old @stage is :placed(_) { @stage == old @stage }
  }
  claim every method except [give_up] { @is_out_of_time == old @is_out_of_time }
  // Once the time has run out, no try is started or placed.
  claim every method {
    if old @is_out_of_time {
      @is_out_of_time
        and @try_number == old @try_number
        and (@stage == old @stage or @stage is :answered(_))
    }
  }

pub spec fn Clerk.order(self) -> Order? {
  match @stage {
    :reading(_) | :answered(:unplaced(_, _) | :late(_)) => none
    :placed(ticket) => ticket.order.value
    :answered(:decided(order, _)) => order
  }
}

// Whether the clerk has placed its order on these readings, or has found too few boxes in them, or
// else is right to keep waiting.
pub spec fn Clerk.goes_on_from(self, readings: SpecMap<LotId, Reading>) -> Bool {
  match @stage {
    :reading(known) =>
      SpecMap.of(known) == readings and (not @is_confirmed or known.size < @request.lots().size)
    :placed(ticket) => (every lot in @request.lots() { readings.has(lot) })
      and every line in ticket.order.lines {
        readings.get(line.lot) is some(reading)
          and line.version == reading.version
          and (@request.demand is :named(_) or line.boxes <= reading.boxes)
      }
    :answered(:unplaced(_, has)) => (every lot in @request.lots() { readings.has(lot) })
      and has == @request.lots().sum(lot => readings.get(lot)?.boxes else 0)
    :answered(:decided(_, _) | :late(_)) => false
  }
}

// The message's verdict, if it's on the try that the clerk is waiting for.
pub spec fn Clerk.verdict_in(self, message: Message) -> Verdict? {
  :answer(number, verdict) = message else return none
  if @stage is :placed(_) and number == @try_number { verdict } else { none }
}

// A clerk reads just its own lots, and hands its order only to the start of the chain.
pub spec fn Clerk.may_send(self, envelope: Envelope) -> Bool {
  match (envelope.to, envelope.message) {
    (:server(server), :read(lot, number)) => number == @try_number
      and @request.lots().has(lot)
      and @roster is some(known)
      and known.ends_at(lot, server)
    (:server(server), :prepare(ticket)) => @stage == :placed(ticket)
      and @roster is some(known)
      and known.starts_at(ticket.line().lot, server)
    (:keeper, :heard(epoch)) => @roster is none or @roster?.epoch == epoch
    else => false
  }
}

// A new clerk sends its first reads at its first `send_pending`.
pub fn Clerk.new(id: OrderId, take request: Request, roster: Frozen<Roster>) -> Clerk {
  claim result.id == id and result.request == request and not result.is_confirmed
  claim not result.is_out_of_time

  Clerk { id, request, roster }
}

pub fn Clerk.outcome(self) -> read Outcome? {
  claim if result is some(outcome) {
    @stage == :answered(outcome)
  } else {
    @stage is not :answered(_)
  }

  if @stage is :answered(outcome) { outcome } else { none }
}

// The customer says to go ahead. By now, what the clerk has read may be outdated.
pub fn Clerk.confirm(edit self, edit outbox: Outbox) {
  claim if old @stage is :reading(readings) {
    @goes_on_from(SpecMap.of(readings))
  } else {
    @stage == old @stage
  }

  claim @is_confirmed
  claim every envelope in outbox.since(old outbox) { @may_send(envelope) }

  @is_confirmed = true
  @place_if_ready(edit outbox)
}

// The order's time has run out. A try that has been placed may have taken its boxes already, so the
// clerk has to see that one through.
pub fn Clerk.give_up(edit self) {
  claim if old @stage is :reading(_) {
    @stage == :answered(:late(@try_number))
  } else {
    @stage == old @stage
  }

  claim @is_out_of_time == (old @is_out_of_time or old @stage is not :answered(_))

  if @stage is :answered(_) { return }
  @is_out_of_time = true
  if @stage is :reading(_) { end_order(edit @stage, edit @roster, :late(@try_number)) }
}

pub fn Clerk.receive(edit self, message: Message, edit outbox: Outbox) {
  spec answer = (old self).verdict_in(message)
  spec is_late = answer is some(:rejected(_, _)) and old @is_out_of_time
  spec tries_again = answer is some(:rejected(_, :outdated(_, _)))
    and old @try_number < (old @request).tries
    and not old @is_out_of_time

  // A new try starts exactly when the one before is rejected as outdated, in time, and isn't the
  // last. It keeps nothing that was read, and asks for every lot at once.
  claim @try_number == old @try_number + if tries_again { 1 } else { 0 }
  claim if tries_again {
    @stage is :reading(readings) and readings.is_empty() and every lot in @request.lots() {
      any envelope in outbox.since(old outbox) { envelope.message == :read(lot, @try_number) }
    }
  }

  // Otherwise the outcome is the first answer that comes back for this try, unless that's a
  // rejection and the time has run out.
  claim if is_late { @stage == :answered(:late(@try_number)) }
  claim if answer is some(verdict) and not tries_again and not is_late {
    @stage is :answered(:decided(_, given)) and given == verdict
  }

  // A customer is never told that an order is late while its try could still take boxes, or has.
  claim if old @stage is :placed(ticket) and @stage is :answered(:late(_)) {
    message is :answer(number, :rejected(_, _)) and number == ticket.order.try_number
  }

  claim if answer is none and old @stage is not :reading(_) { @stage == old @stage }

  // A try is based on the first reading of each lot that comes in reply to its own reads.
  claim if old @stage is :reading(readings) {
    if message is :reading(reading, number)
        and number == @try_number
        and not readings.has(reading.lot) {
      @goes_on_from(SpecMap.of(readings).with_entry(reading.lot, reading))
    } else {
      @stage == old @stage
    }
  }

  claim @is_confirmed == old @is_confirmed
  claim if message is :announce(announced) {
    outbox.since(old outbox) is [reply]
      and reply.message is :heard(epoch)
      and epoch >= announced.epoch
  }

  claim every envelope in outbox.since(old outbox) { @may_send(envelope) }

  match message {
    // A delayed reply to an earlier try could be stale, or end a try that it isn't about.
    :reading(_, number) | :answer(number, _) if number != @try_number => {}
    :reading(reading, _) => if edit @stage is :reading(readings) and not readings.has(reading.lot) {
      readings[reading.lot] = reading
      @place_if_ready(edit outbox)
    }
    :answer(_, verdict) => @take_verdict(verdict, edit outbox)
    :announce(announced) => {
      if edit @roster is some(known) { roster.adopt(edit known, announced) }
      outbox.send(:keeper, :heard(@roster?.epoch else announced.epoch))
    }
    else => panic("a clerk was sent a message for another kind of node")
  }
}

// Sends whatever still lacks a reply. Reads go to the tails, which are the first to hear of a
// commit.
pub fn Clerk.send_pending(self, edit outbox: Outbox) {
  claim outbox.follows(old outbox)
  claim every envelope in outbox.since(old outbox) { @may_send(envelope) }
  claim match @stage {
    :reading(readings) => every lot in @request.lots() {
      readings.has(lot)
        or any envelope in outbox.since(old outbox) { envelope.message == :read(lot, @try_number) }
    }
    :placed(ticket) => any envelope in outbox.since(old outbox) {
      envelope.message == :prepare(ticket)
    }
    :answered(_) => outbox.since(old outbox).is_empty()
  }

  known = @roster else return
  match @stage {
    :reading(readings) => for index in 0..@request.lot_count() {
      lot = @request.lot(index)
      if not readings.has(lot) {
        outbox.send(:server(known.tail(lot)), :read(lot, @try_number))
      }
    }
    :placed(ticket) => outbox.send(:server(known.head(ticket.line().lot)), :prepare(ticket))
    :answered(_) => {}
  }
}

fn Clerk.place_if_ready(edit self, edit outbox: Outbox) {
  claim if old @stage is :reading(readings) { @goes_on_from(SpecMap.of(readings)) }

  :reading(readings) = @stage else return
  if not @is_confirmed or readings.size < @request.lot_count() { return }

  match lines_for(@request, readings) {
    :enough(lines) => {
      // allow(slow-guard): it's one pass over lines that have just been built.
      order = Order { id: @id, try_number: @try_number, shade: @request.shade, lines }
      @stage = :placed(Ticket.new(order))
      @send_pending(edit outbox)
    }
    :short(has) => end_order(edit @stage, edit @roster, :unplaced(@try_number, has))
  }
}

// Lots that an order names are left for their servers to refuse, whatever their counts.
fn lines_for(request: Request, readings: Map<LotId, Reading>) -> Choice {
  match request.demand {
    :named(wants) => :enough(wants.map(want => readings[want.lot].line(want.boxes)))
    :by_shade(boxes, lots) => choice.choose(lots.value.map(lot => readings[lot]), boxes)
  }
}

// What a verdict means for its order.
type Fate = stands | late | new_try

table fate_of(verdict: Verdict, is_out_of_time: Bool, has_tries_left: Bool) -> Fate {
  :committed(_)                 | _     | _    => :stands
  :rejected(_, _)               | true  | _    => :late
  :rejected(_, :outdated(_, _)) | false | true => :new_try
  :rejected(_, _)               | false | _    => :stands
}

fn Clerk.take_verdict(edit self, verdict: Verdict, edit outbox: Outbox) {
  :placed(ticket) = @stage else return
  match fate_of(verdict, @is_out_of_time, @try_number < @request.tries) {
    :stands => end_order(edit @stage, edit @roster, :decided(ticket.order.value, verdict))
    :late => end_order(edit @stage, edit @roster, :late(@try_number))
    :new_try => {
      @try_number += 1
      @stage = :reading(Map())
      @send_pending(edit outbox)
    }
  }
}

// Every order ends here. It isn't a method, since the clerk's claims needn't hold when it's called.
fn end_order(edit stage: Stage, edit known: Frozen<Roster>?, take outcome: Outcome) {
  stage = :answered(outcome)
  known = none
}
