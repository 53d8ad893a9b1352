// The rules that a server follows: it asks its replicas about each order, and passes the order out
// along its chain, or the verdict back.
//
// An order's chain is its first lot's servers from head to tail, then its second lot's, and so on.
// The order commits when the last of them lets it through, since every lot is then held for it.
import ./messages { Address, Envelope, Message, Outbox }
import ./orders { LotId, Ticket, TryId, Verdict }
import ./replica { Replica }
import ./roster { Roster, ServerId }
import ./stock { Reading }

pub type Server {
  pub readonly id: ServerId,
  pub readonly replicas: Map<LotId, Replica>,
  pub readonly roster: Frozen<Roster>,
  busy: Set<LotId> = Set(),     // The lots that are held for an order that has been sent on.
  missing: Set<LotId> = Set(),  // A replacement ignores these lots until it has copied them.
}
  claim every lot, replica in @replicas { replica.is_of(lot) and not @missing.has(lot) }
  // A replica is never lost or set back.
  claim every method {
    @id == old @id and every lot, replica in old @replicas {
      @replicas.get(lot) is some(later) and later.follows(replica)
    }
  }

pub fn Server.new(
  id: ServerId,
  take replicas: Map<LotId, Replica>,
  roster: Frozen<Roster>,
) -> Server {
  require replicas.all((_, replica) => replica.held is none)
  claim result.tracks_holds()

  Server { id, replicas, roster }
}

// A replacement starts with nothing, and asks for its lots at its first `send_pending`.
pub fn Server.joining(id: ServerId, roster: Frozen<Roster>) -> Server {
  claim result.replicas.is_empty() and result.tracks_holds()

  Server { id, replicas: Map(), roster, missing: Set.of(roster.lots_of(id)) }
}

pub fn Server.receive(edit self, from: Address, message: Message, edit outbox: Outbox) {
  // A verdict is applied only if it has come back for that lot without skipping the next replica,
  // or if it's a commit and the order's chain ends here.
  claim before Replica.settle(replica, id, verdict) {
    if replica.held is some(held) and held.try_id() == id {
      (identical(message, :settle(held.line().lot, id, verdict))
          and (old self).is_way_back(held.line().lot, from))
        or ((old self).ends_chain_of(held) and identical(verdict, :committed(held.after)))
    }
  }

  claim outbox.follows(old outbox) and every envelope in outbox.since(old outbox) {
    @may_send(envelope, (old self).tickets_for(message))
  }

  // An order that a free lot can fill is sent on, or committed. A verdict that comes back is
  // applied.
  claim if message is :prepare(ticket) and (old self).can_take(ticket) {
    outbox.since(old outbox) is [envelope]
      and if envelope.message is :prepare(onward) {
        onward.order == ticket.order
      } else {
        @verdict_on(ticket) is some(:committed(_))
      }
  }

  claim if message is :settle(lot, id, verdict)
      and (old @replicas).get(lot) is some(replica)
      and replica.is_held_for(id)
      and (old self).is_way_back(lot, from) {
    @replicas.get(lot) is some(later) and later.verdicts.as_map().get(id) == verdict
  }

  claim if (old self).tracks_holds() { @tracks_holds() }

  // It never goes back to an older roster, on which it might again be the tail.
  claim if message is :announce(announced) and announced.epoch > (old @roster).epoch {
    identical(@roster, announced)
  } else {
    identical(@roster, old @roster)
  }

  // A new replica comes only from the copy of a lot that was missing.
  claim every lot, later in @replicas {
    (old @replicas).has(lot)
      or (message is :state(copied, given)
        and copied == lot
        and (old @missing).has(lot)
        and later.follows(given.value))
  }

  match message {
    :read(lot, try_number) => if @replicas.get(lot) is some(replica) {
      reading = Reading { lot, boxes: replica.lot.boxes, version: replica.lot.version }
      outbox.send(from, :reading(reading, try_number))
    }
    :prepare(ticket) => @prepare(ticket, edit outbox)
    :settle(lot, id, verdict) => if not @would_skip_successor(lot, from) {
      @settle_and_give_turns(lot, id, verdict, edit outbox)
    }
    :announce(announced) => {
      roster.adopt(edit @roster, announced)
      outbox.send(:keeper, :heard(@roster.epoch))
    }
    :fetch(lot) => @give_copy(lot, from, edit outbox)
    :state(lot, replica) => @take_copy(lot, replica.value, edit outbox)
    else => panic("a server was sent a message for another kind of node")
  }
}

// Sends each held order out again. That also recovers a lost verdict, which the next server
// gives again.
pub fn Server.send_pending(self, edit outbox: Outbox) {
  claim every envelope in outbox.since(old outbox) { @may_send(envelope, []) }
  claim every lot in @busy {
    @replicas.get(lot)?.held is some(held) and any envelope in outbox.since(old outbox) {
      envelope.message is :prepare(onward) and onward.order == held.order
    }
  }

  for lot in @busy {
    held = @replicas[lot].held else panic("a busy lot is held")
    (server, onward) = @next_hop(held) else panic("the end of a chain never keeps a hold")
    outbox.send(:server(server), :prepare(onward))
  }

  for lot in @missing {
    donor = @roster.predecessor(lot, @id) else panic("a lot's last copy is never lost")
    outbox.send(:server(donor), :fetch(lot))
  }
}

// A verdict that was sent by an older roster can miss a new tail. If it went on, the customer could
// be answered while that tail still gave out the old version. Resending brings it back in order.
fn Server.would_skip_successor(self, lot: LotId, sender: Address) -> Bool {
  claim result != @is_way_back(lot, sender)

  @roster.successor(lot, @id) is some(successor) and sender != :server(successor)
}

// Until this server has heard of its new successor, it may act as the tail, and a copy would miss
// the orders that it let through afterward.
fn Server.give_copy(edit self, lot: LotId, asker: Address, edit outbox: Outbox) {
  edit replica = @replicas.get(lot) else return
  if @roster.successor(lot, @id) is some(successor) and asker == :server(successor) {
    outbox.send(asker, :state(lot, Frozen.of(replica.copy_for_successor())))
  }
}

fn Server.take_copy(edit self, lot: LotId, replica: Replica, edit outbox: Outbox) {
  require replica.is_of(lot)

  // A delayed copy would undo what has happened since the first.
  if not @missing.has(lot) { return }
  _ = @missing.swap_remove(lot)
  @replicas[lot] = replica
  if replica.held is some(held) { @advance(held, edit outbox) }
}

// Applies a verdict that has come back, and offers the lot to each order that was waiting for it.
fn Server.settle_and_give_turns(
  edit self,
  lot: LotId,
  id: TryId,
  verdict: Verdict,
  edit outbox: Outbox,
) {
  spec tickets = (old self).tickets_at(lot)
  claim identical(@roster, old @roster)
  claim if (old self).tracks_holds() { @tracks_holds() }
  claim @has_only_relayed(outbox, old outbox, tickets)
  claim if (old @replicas).get(lot) is some(replica) and replica.is_held_for(id) {
    @replicas.get(lot) is some(later) and later.verdicts.as_map().get(id) == verdict
  }

  waiting = @settle(lot, id, verdict, edit outbox)
  spec settled = self
  for ticket in waiting {
    invariant @builds_on(settled) and @has_only_relayed(outbox, old outbox, tickets)

    spec before = self
    spec sent = outbox.since(old outbox)
    @prepare(ticket, edit outbox)
    proof may_still_relay(before, self, sent, tickets)
  }
}

fn Server.prepare(edit self, ticket: Ticket, edit outbox: Outbox) {
  claim @builds_on(old self)
  claim if (old self).tracks_holds() { @tracks_holds() }
  claim @has_only_relayed(outbox, old outbox, [ticket])

  lot = ticket.line().lot
  edit replica = @replicas.get(lot) else return
  match replica.offer(ticket) {
    :wait => {}
    :answer(verdict) => @send_back(ticket, verdict, edit outbox)
    :pass(held) => @advance(held, edit outbox)
  }
}

// Sends on an order that a lot has just been held for, or commits it if its chain ends here.
fn Server.advance(edit self, held: Ticket, edit outbox: Outbox) {
  if @next_hop(held) is some((server, onward)) {
    @busy.add(held.line().lot)
    outbox.send(:server(server), :prepare(onward))
  } else {
    // The end of a chain settles at once, so nothing has had time to queue behind the order.
    _ = @settle(held.line().lot, held.try_id(), :committed(held.after), edit outbox)
  }
}

// Applies a verdict and passes it back. Returns the orders that were waiting for it.
fn Server.settle(
  edit self,
  lot: LotId,
  id: TryId,
  verdict: Verdict,
  edit outbox: Outbox,
) -> List<Ticket> {
  edit replica = @replicas.get(lot) else return []
  release = replica.settle(id, verdict) else return []
  _ = @busy.swap_remove(lot)
  @send_back(release.ticket, verdict, edit outbox)
  release.waiting
}

// Returns the next server on the order's chain and the ticket for it, or none at the chain's end.
fn Server.next_hop(self, ticket: Ticket) -> (ServerId, Ticket)? {
  claim if result is some((server, onward)) {
    @is_next_hop(ticket, server, onward)
  } else {
    @ends_chain_of(ticket)
  }

  if @roster.successor(ticket.line().lot, @id) is some(server) { return (server, ticket) }
  step = ticket.step + 1
  line = try ticket.order.lines.get(step)
  (@roster.head(line.lot), Ticket { ..ticket, step })
}

fn Server.send_back(self, ticket: Ticket, verdict: Verdict, edit outbox: Outbox) {
  claim outbox.follows(old outbox)
  claim outbox.since(old outbox) is [envelope] and @is_hop_back(ticket, verdict, envelope)

  lot = ticket.line().lot
  id = ticket.try_id()
  if @roster.predecessor(lot, @id) is some(server) {
    outbox.send(:server(server), :settle(lot, id, verdict))
  } else if ticket.order.lines.get(ticket.step - 1) is some(line) {
    outbox.send(:server(@roster.tail(line.lot)), :settle(line.lot, id, verdict))
  } else {
    outbox.send(:clerk(id.order), :answer(id.number, verdict))
  }
}

pub spec fn Server.ends_chain_of(self, ticket: Ticket) -> Bool {
  ticket.step == ticket.order.lines.size - 1 and @roster.ends_at(ticket.line().lot, @id)
}

// Whether the sender is the lot's next replica, if this server knows of one.
pub spec fn Server.is_way_back(self, lot: LotId, sender: Address) -> Bool {
  chain = @roster.members(lot)
  chain.find(@id) is some(place)
    and if chain.get(place + 1) is some(behind) { sender == :server(behind) } else { true }
}

pub spec fn Server.can_take(self, ticket: Ticket) -> Bool {
  @replicas.get(ticket.line().lot) is some(replica)
    and replica.held is none
    and not replica.verdicts.as_map().has(ticket.try_id())
    and replica.lot.can_fill(ticket.order.shade, ticket.line())
}

// Whether `send_pending` will see every hold. That's not so partway through a step.
pub spec fn Server.tracks_holds(self) -> Bool {
  every lot: LotId { @busy.has(lot) == (@replicas.get(lot)?.held is not none) }
}

// The orders that a message can make this server decide or answer.
pub spec fn Server.tickets_for(self, message: Message) -> [Ticket] {
  match message {
    :prepare(ticket) => [ticket]
    :settle(lot, _, _) => @tickets_at(lot)
    :state(_, given) => if given.held is some(held) { [held] } else { [] }
    else => []
  }
}

// The order that a lot is held for, and those that wait behind it.
pub spec fn Server.tickets_at(self, lot: LotId) -> [Ticket] {
  if @replicas.get(lot) is some(replica) and replica.held is some(held) {
    [held] + replica.waiting.values()
  } else {
    []
  }
}

// What a server may say, as it is once it has said it.
pub spec fn Server.may_send(self, envelope: Envelope, tickets: [Ticket]) -> Bool {
  match envelope.message {
    :prepare(_) | :settle(_, _, _) | :answer(_, _) => @may_relay(envelope, tickets)
    // A copy is whole, and goes only to a server that this one knows to be its successor.
    :state(lot, given) => envelope.to is :server(server)
      and @roster.has_link(lot, @id, server)
      and @replicas.get(lot) is some(replica)
      and given.is_copy_of(replica)
    :fetch(lot) =>
      envelope.to is :server(server) and @missing.has(lot) and @roster.has_link(lot, server, @id)
    :reading(reading, _) => @replicas.get(reading.lot) is some(replica)
      and reading.boxes == replica.lot.boxes
      and reading.version == replica.lot.version
    :heard(epoch) => envelope.to is :keeper and epoch == @roster.epoch
    :read(_, _) | :announce(_) => false
  }
}

pub spec fn Server.may_relay(self, envelope: Envelope, tickets: [Ticket]) -> Bool {
  match envelope.message {
    // An order goes on only while it's held here, and only to the next server of its chain.
    :prepare(onward) => envelope.to is :server(server) and any _, replica in @replicas {
      replica.held is some(held) and @is_next_hop(held, server, onward)
    }
    // A verdict goes back only once it has been applied here, and only to the server before.
    :settle(_, _, verdict) | :answer(_, verdict) => any ticket in tickets {
      @verdict_on(ticket) == verdict and @is_hop_back(ticket, verdict, envelope)
    }
    else => false
  }
}

spec fn Server.has_only_relayed(self, outbox: Outbox, earlier: Outbox, tickets: [Ticket]) -> Bool {
  outbox.follows(earlier)
    and every envelope in outbox.since(earlier) { @may_relay(envelope, tickets) }
}

// Whether the server still has the roster, the holds and the verdicts that it had earlier.
spec fn Server.builds_on(self, earlier: Server) -> Bool {
  @id == earlier.id
    and identical(@roster, earlier.roster)
    and every lot, replica in earlier.replicas {
      @replicas.get(lot) is some(later)
        and later.follows(replica)
        and (replica.held is none or later.held == replica.held)
    }
}

// What a server was right to send stays so.
proof fn may_still_relay(before: Server, after: Server, sent: [Envelope], tickets: [Ticket]) {
  require after.builds_on(before)
  require every envelope in sent { before.may_relay(envelope, tickets) }
  claim every envelope in sent { after.may_relay(envelope, tickets) }

  prove every ticket in tickets {
    before.verdict_on(ticket) is none or after.verdict_on(ticket) == before.verdict_on(ticket)
  }
}

pub spec fn Server.verdict_on(self, ticket: Ticket) -> Verdict? {
  replica = try @replicas.get(ticket.line().lot)
  replica.verdicts.as_map().get(ticket.try_id())
}

pub spec fn Server.is_next_hop(self, held: Ticket, server: ServerId, onward: Ticket) -> Bool {
  lot = held.line().lot
  onward.order == held.order
    and onward.after == held.after
    and if onward.step == held.step {
      @roster.has_link(lot, @id, server)
    } else {
      onward.step == held.step + 1
        and @roster.ends_at(lot, @id)
        and @roster.starts_at(onward.line().lot, server)
    }
}

pub spec fn Server.is_hop_back(self, ticket: Ticket, verdict: Verdict, envelope: Envelope) -> Bool {
  lot = ticket.line().lot
  match (envelope.to, envelope.message) {
    (:server(server), :settle(target, id, sent)) => id == ticket.try_id()
      and sent == verdict
      and if target == lot {
        @roster.has_link(lot, server, @id)
      } else {
        ticket.order.lines.get(ticket.step - 1)?.lot == target
          and @roster.starts_at(lot, @id)
          and @roster.ends_at(target, server)
      }
    (:clerk(order), :answer(number, sent)) => TryId { order, number } == ticket.try_id()
      and sent == verdict
      and ticket.step == 0
      and @roster.starts_at(lot, @id)
    else => false
  }
}
