// The rules that a server follows: it asks its replicas about each order, and passes the order out
// along its chain, or the verdict back.
//
// An order's chain is its first lot's servers from head to tail, then its second lot's, and so on.
// The order commits when the last of them lets it through, since every lot is then held for it.
import ./messages { Address, Message, Outbox }
import ./orders { LotId, OrderId, Ticket, Verdict }
import ./replica { Replica }
import ./roster { Roster, ServerId }

pub type Server {
  pub readonly id: ServerId,
  pub readonly replicas: Map<LotId, Replica>,
  roster: Frozen<Roster>,
}

pub fn Server.new(
  id: ServerId,
  take replicas: Map<LotId, Replica>,
  roster: Frozen<Roster>,
) -> Server {
  Server { id, replicas, roster }
}

pub fn Server.receive(edit self, from: Address, message: Message, edit outbox: Outbox) {
  match message {
    :read(lot) => if @replicas.get(lot) is some(replica) {
      outbox.send(from, :version(lot, replica.lot.version))
    }
    :prepare(ticket) => @prepare(ticket, edit outbox)
    :settle(lot, order, verdict) => for ticket in @settle(lot, order, verdict, edit outbox) {
      @prepare(ticket, edit outbox)
    }
    :version(_, _) | :answer(_) => panic("a server was sent a message for a clerk")
  }
}

// Sends each held order out again. That also recovers a lost verdict, which the next server
// repeats.
pub fn Server.retry(self, edit outbox: Outbox) {
  for _, replica in @replicas {
    if replica.held is some(ticket) and @next_hop(ticket) is some((server, onward)) {
      outbox.send(:server(server), :prepare(onward))
    }
  }
}

fn Server.prepare(edit self, ticket: Ticket, edit outbox: Outbox) {
  lot = ticket.line().lot
  edit replica = @replicas.get(lot) else return
  match replica.offer(ticket) {
    :wait => {}
    :answer(verdict) => @send_back(ticket, verdict, edit outbox)
    :pass(held) => if @next_hop(held) is some((server, onward)) {
      outbox.send(:server(server), :prepare(onward))
    } else {
      // The end of a chain settles at once, so nothing has had time to queue behind the order.
      _ = @settle(lot, held.order.id, :committed(held.after), edit outbox)
    }
  }
}

// Applies a verdict and passes it back. Returns the orders that were waiting for it.
fn Server.settle(
  edit self,
  lot: LotId,
  order: OrderId,
  verdict: Verdict,
  edit outbox: Outbox,
) -> List<Ticket> {
  edit replica = @replicas.get(lot) else return []
  release = replica.settle(order, verdict) else return []
  @send_back(release.ticket, verdict, edit outbox)
  release.waiting
}

// Returns the next server on the order's chain and the ticket for it, or none at the chain's end.
fn Server.next_hop(self, ticket: Ticket) -> (ServerId, Ticket)? {
  if @roster.successor(ticket.line().lot, @id) is some(server) { return (server, ticket) }
  step = ticket.step + 1
  line = try ticket.order.lines.get(step)
  (@roster.head(line.lot), Ticket { ..ticket, step })
}

fn Server.send_back(self, ticket: Ticket, verdict: Verdict, edit outbox: Outbox) {
  lot = ticket.line().lot
  order = ticket.order.id
  if @roster.predecessor(lot, @id) is some(server) {
    outbox.send(:server(server), :settle(lot, order, verdict))
  } else if ticket.order.lines.get(ticket.step - 1) is some(line) {
    outbox.send(:server(@roster.tail(line.lot)), :settle(line.lot, order, verdict))
  } else {
    outbox.send(:clerk(order), :answer(verdict))
  }
}
