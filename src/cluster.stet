// All the nodes, with no network and no clock. Each call makes one node take one step, and returns
// what it sent. The caller decides what happens to those messages, and who steps next.
import ./clerk { Clerk, Outcome }
import ./messages { Address, Envelope, Outbox }
import ./orders { LotId, OrderId, Request }
import ./replica { Replica }
import ./roster { Chain, Roster, ServerId }
import ./server { Server }
import ./stock { Lot }

pub type Cluster {
  roster: Frozen<Roster>,
  servers: Map<ServerId, Server>,
  clerks: Map<OrderId, Clerk> = Map(),
}

// `chains` has the servers that hold each of the lots.
pub fn Cluster.new(lots: [Lot], chains: [Chain]) -> Cluster {
  require lots.size == chains.size

  var holdings = Map<ServerId, Map<LotId, Replica>>()
  for index, chain in chains {
    for id in chain {
      holdings.get_or_insert(id, Map())[LotId(index)] = Replica.new(lots[index])
    }
  }

  roster = Frozen.of(Roster.new(copy chains))
  var servers = Map<ServerId, Server>()
  for id, replicas in holdings { servers[id] = Server.new(id, replicas, roster) }
  Cluster { roster, servers }
}

// Gives the order a clerk, who starts to read its lots.
pub fn Cluster.open(edit self, id: OrderId, request: Request) -> List<Envelope> {
  require not @clerks.has(id)

  @clerks[id] = Clerk.new(id, request, @roster)
  @retry(:clerk(id))
}

pub fn Cluster.confirm(edit self, id: OrderId) -> List<Envelope> {
  var outbox = Outbox.new(:clerk(id))
  @clerks[id].confirm(edit outbox)
  outbox.envelopes
}

pub fn Cluster.deliver(edit self, envelope: Envelope) -> List<Envelope> {
  var outbox = Outbox.new(envelope.to)
  match envelope.to {
    :server(id) => @servers[id].receive(envelope.from, envelope.message, edit outbox)
    :clerk(id) => @clerks[id].receive(envelope.message, edit outbox)
  }

  outbox.envelopes
}

// A node's timer has run out. It sends nothing if it isn't waiting for a reply.
pub fn Cluster.retry(self, node: Address) -> List<Envelope> {
  var outbox = Outbox.new(node)
  match node {
    :server(id) => @servers[id].retry(edit outbox)
    :clerk(id) => @clerks[id].retry(edit outbox)
  }

  outbox.envelopes
}

pub fn Cluster.outcome(self, id: OrderId) -> read Outcome? { (try @clerks.get(id)).outcome() }

// The lot as each of its replicas has it, from head to tail.
pub fn Cluster.copies(self, lot: LotId) -> List<Lot> {
  @roster.chain(lot).map(id => @servers[id].replicas[lot].lot)
}
