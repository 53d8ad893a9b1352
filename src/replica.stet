// The rules that one replica of one lot follows.
//
// On an order's way out, the replica checks it and holds the lot for it. On the way back, it learns
// the verdict and lets the lot go. Any message may be repeated, so it remembers the verdict on
// every try.
import ./orders { LotId, OrderId, Ticket, TryId, Verdict }
import ./stock { Lot }
import ./verdicts { Verdicts }

pub type Replica {
  pub readonly lot: Lot,
  pub readonly last_taker: OrderId? = none,  // The order that made the lot's current version.
  pub readonly held: Ticket? = none,
  pub readonly verdicts: Verdicts = Verdicts.new(),
  pub readonly waiting: Map<TryId, Ticket> = Map(),  // Behind the held order, as they arrived.
}
  // An order that was let through can still be filled, however long its verdict takes.
  claim if @held is some(ticket) { @lot.can_fill(ticket.order.shade, ticket.line()) }
  // A try that has its verdict can't take boxes again.
  claim if @held is some(ticket) { not @verdicts.as_map().has(ticket.try_id()) }
  // No order is left waiting for a lot that's free.
  claim if @held is none { @waiting.is_empty() }
  // Nothing but a verdict changes the lot.
  claim every method except [settle] { @lot == old @lot }

pub type Response =
  | pass(Ticket)  // The lot is now held for the order, which goes on with this ticket.
  | wait
  | answer(Verdict)

pub fn Replica.new(take lot: Lot) -> Replica {
  claim result.lot == lot and result.last_taker is none
  claim result.held is none and result.verdicts.as_map().is_empty()

  Replica { lot }
}

// The state that a new tail starts from. The waiting orders stay behind, or the new tail could let
// one through that this replica hasn't.
pub fn Replica.copy_for_successor(edit self) -> Replica {
  claim result.is_copy_of(self)

  // Giving a copy changes only how the verdicts are kept.
  claim identical(self, Replica { ..old self, verdicts: @verdicts })
  claim every id: TryId {
    @verdicts.as_map().get(id) == (old @verdicts).as_map().get(id)
  }

  @verdicts.freeze()
  Replica { lot: @lot, last_taker: @last_taker, held: @held, verdicts: @verdicts }
}

pub spec fn Replica.is_copy_of(self, donor: Replica) -> Bool {
  @lot == donor.lot
    and @last_taker == donor.last_taker
    and @held == donor.held
    and identical(@verdicts, donor.verdicts)
    and @waiting.is_empty()
}

pub fn Replica.is_held_for(self, id: TryId) -> Bool {
  claim result == (@held?.try_id() == id)

  @held is some(ticket) and ticket.try_id() == id
}

// Whether this could be a replica of that lot. Only its hold says which lot it's of.
pub fn Replica.is_of(self, lot: LotId) -> Bool {
  if @held is some(ticket) { ticket.line().lot == lot } else { true }
}

// Whether this replica has all that `earlier` knew: each verdict, and its hold or the verdict on
// it.
pub spec fn Replica.follows(self, earlier: Replica) -> Bool {
  (@lot == earlier.lot or @lot.version > earlier.lot.version)
    and (every id, verdict in earlier.verdicts.as_map() { @verdicts.as_map().get(id) == verdict })
    and if earlier.held is some(held) { @held == held or @verdicts.as_map().has(held.try_id()) }
}

// Checks an order on its way out.
pub fn Replica.offer(edit self, ticket: Ticket) -> Response {
  spec id = ticket.try_id()
  spec is_new = not (old @verdicts).as_map().has(id) and not (old self).is_held_for(id)
  spec can_fill = (old @lot).can_fill(ticket.order.shade, ticket.line())

  // Nothing is taken on the way out, and no hold is broken.
  claim @lot == old @lot and @last_taker == old @last_taker
  claim @held == if result is :pass(onward) { some(onward) } else { old @held }

  // An order passes exactly when the lot is free and can fill it. It gathers the last taker, and
  // nothing else.
  claim (result is :pass(_)) == (is_new and old @held is none and can_fill)
  claim if result is :pass(onward) {
    onward.order == ticket.order
      and onward.step == ticket.step
      and onward.after.ids() == gathered(ticket.after.ids(), @last_taker)
  }

  // A new order is answered exactly when the lot can't fill it, at this version or any later one.
  // The answer is a rejection, and its reason is true.
  claim if is_new {
    (result is :answer(_)) == (not can_fill and ticket.line().version <= @lot.version)
  }

  claim if is_new and result is :answer(verdict) {
    verdict is :rejected(lot, reason)
      and lot == ticket.line().lot
      and @lot.is_true_reason(ticket.order.shade, ticket.line(), reason)
  }

  // The replica remembers just what it answers, and answers with what it remembers. So no verdict
  // ever changes.
  claim @verdicts.as_map().get(id) == if result is :answer(verdict) { some(verdict) } else { none }
  claim every other: TryId {
    other == id or @verdicts.as_map().get(other) == (old @verdicts).as_map().get(other)
  }

  claim if (old @verdicts).as_map().get(id) is some(verdict) { result == :answer(verdict) }

  // Any other new order joins the queue, which nobody leaves.
  claim if is_new and result is :wait { @waiting.get(id) == ticket }
  claim every other: TryId {
    other == id or @waiting.get(other) == (old @waiting).get(other)
  }

  // On a long chain, nearly every offer repeats the held order, so that's tested first.
  if @is_held_for(ticket.try_id()) { return :wait }
  if @verdicts.get(ticket.try_id()) is some(verdict) { return :answer(verdict) }

  line = ticket.line()
  if line.version > @lot.version {
    // The order read the lot from a replica that has already heard that the held order committed.
    if @held is none {
      panic("a lot has a version that one of its replicas never let through")
    }

    return @queue(ticket)
  }

  // Each reason lasts, so a replica that takes over from this one can't let the order through.
  // That's why an order waits for the held one, and isn't rejected for overlapping it.
  if @lot.refusal(ticket.order.shade, line) is some(reason) {
    @verdicts.put(ticket.try_id(), :rejected(line.lot, reason))
    return :answer(:rejected(line.lot, reason))
  }

  if @held is not none { return @queue(ticket) }

  var after = ticket.after
  if @last_taker is some(taker) { after.push_unique(taker) }
  onward = Ticket { ..ticket, after }
  @held = onward
  :pass(onward)
}

pub spec fn gathered(after: [OrderId], last_taker: OrderId?) -> [OrderId] {
  if last_taker is some(taker) and not after.has(taker) { after + [taker] } else { after }
}

fn Replica.queue(edit self, take ticket: Ticket) -> Response {
  proved require @held is not none

  id = ticket.try_id()
  @waiting[id] = ticket
  :wait
}

// The order that a verdict has settled, and those behind it, which have to be offered again.
pub data Release { ticket: Ticket, waiting: List<Ticket> }

// Applies a verdict on its way back. Returns none if the lot isn't held for that try.
pub fn Replica.settle(edit self, id: TryId, verdict: Verdict) -> Release? {
  claim (result is not none) == (old self).is_held_for(id)
  claim if result is none { identical(self, old self) }

  // A held try has no verdict yet, so none ever changes.
  claim every other: TryId {
    other == id or @verdicts.as_map().get(other) == (old @verdicts).as_map().get(other)
  }

  claim if result is some(release) {
    old @held == release.ticket
      and @held is none
      and @verdicts.as_map().get(id) == verdict
      and release.waiting == (old @waiting).values()
  }

  // Only a commit takes boxes, and it takes just those that the order asked for.
  claim if result is some(release) and verdict is :committed(_) {
    @lot.boxes == old @lot.boxes - release.ticket.line().boxes
      and @lot.version == old @lot.version + 1
      and @lot.shade == old @lot.shade
      and @last_taker == id.order
  } else {
    @lot == old @lot and @last_taker == old @last_taker
  }

  if not @is_held_for(id) { return none }
  ticket = try @held.take()
  if verdict is :committed(_) {
    @lot.fill(ticket.order.shade, ticket.line())
    @last_taker = id.order
  }

  @verdicts.put(id, verdict)
  Release { ticket, waiting: replace(edit @waiting, Map()).values() }
}
