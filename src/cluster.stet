// All the nodes, with no network and no clock. Each call makes one node take one step, and returns
// what it sent. The caller decides what happens to those messages, and who steps next.
import ./clerk { Clerk, Outcome }
import ./keeper { Keeper }
import ./messages { Address, Envelope, Outbox }
import ./orders { LotId, OrderId, Request, TryNumber }
import ./replica { Replica }
import ./roster { Chain, Roster, ServerId }
import ./server { Server }
import ./stock { Lot }

pub type Cluster {
  keeper: Keeper,
  servers: Map<ServerId, Server>,  // Those that haven't failed.
  clerks: Map<OrderId, Clerk> = Map(),
  recent: List<OrderId> = [],  // Every unanswered order, and some that were answered lately.
}
  // A running server never leaves a chain, and nobody gets ahead of it there.
  claim every method {
    @chains().size == (old self).chains().size and every lot, chain in (old self).chains() {
      every member in chain {
        if (old @servers).has(member) { roster.keeps_place(chain, @chains()[lot], member) }
      }
    }
  }
  // Only a crash stops a server, or takes a replica from it.
  claim every method except [crash] {
    every id, server in old @servers {
      @servers.get(id) is some(later)
        and every lot, _ in server.replicas { later.replicas.has(lot) }
    }
  }

// `chains` has the servers that hold each of the lots.
pub fn Cluster.new(lots: [Lot], chains: [Chain]) -> Cluster {
  require lots.size == chains.size

  var holdings = Map<ServerId, Map<LotId, Replica>>()
  for index, chain in chains {
    for id in chain {
      holdings.get_or_insert(id, Map())[LotId(index)] = Replica.new(lots[index])
    }
  }

  roster = Frozen.of(Roster.new(copy chains))
  var servers = Map<ServerId, Server>()
  for id, replicas in holdings { servers[id] = Server.new(id, replicas, roster) }
  Cluster { keeper: Keeper.new(roster), servers }
}

// Gives the order a clerk, who starts to read its lots.
pub fn Cluster.open(edit self, id: OrderId, request: Request) -> List<Envelope> {
  require not @clerks.has(id)

  @clerks[id] = Clerk.new(id, request, @keeper.roster)
  @recent.push(id)
  @send_pending(:clerk(id))
}

pub fn Cluster.confirm(edit self, id: OrderId) -> List<Envelope> {
  var outbox = Outbox.new(:clerk(id))
  @clerks[id].confirm(edit outbox)
  outbox.envelopes
}

pub fn Cluster.give_up(edit self, id: OrderId) { @clerks[id].give_up() }

// What a node did with a message. Only a clerk starts a new try.
pub data Reaction { replies: List<Envelope>, started_new_try: Bool }

pub fn Cluster.deliver(edit self, envelope: Envelope) -> Reaction {
  var outbox = Outbox.new(envelope.to), started_new_try = false
  match envelope.to {
    :server(id) => if edit @servers.get(id) is some(server) {
      server.receive(envelope.from, envelope.message, edit outbox)
    }
    :keeper => @keeper.receive(envelope.from, envelope.message)
    :clerk(id) => {
      edit clerk = @clerks[id]
      earlier_try = clerk.try_number
      clerk.receive(envelope.message, edit outbox)
      started_new_try = clerk.try_number > earlier_try
    }
  }

  Reaction { replies: outbox.envelopes, started_new_try }
}

// A node's timer has run out. It sends nothing if it isn't waiting for a reply.
pub fn Cluster.send_pending(self, node: Address) -> List<Envelope> {
  var outbox = Outbox.new(node)
  match node {
    :server(id) => if @servers.get(id) is some(server) { server.send_pending(edit outbox) }
    :keeper => @keeper.send_pending(edit outbox)
    :clerk(id) => @clerks[id].send_pending(edit outbox)
  }

  outbox.envelopes
}

pub fn Cluster.is_running(self, id: ServerId) -> Bool { @servers.has(id) }

// Whether the server is running, and each of its lots has a finished copy on another that is.
pub fn Cluster.can_spare(self, id: ServerId) -> Bool {
  server = @servers.get(id) else return false
  server.replicas.all((lot, _) => {
    @keeper.roster.chain(lot).any(other => other != id and @replica(other, lot) is not none)
  })
}

// Returns none if the server isn't running, or has no finished copy of the lot.
pub fn Cluster.replica(self, id: ServerId, lot: LotId) -> read Replica? {
  (try @servers.get(id)).replicas.get(lot)
}

pub spec fn Cluster.has_any_copy(self, lot: LotId) -> Bool {
  any _, server in @servers { server.replicas.has(lot) }
}

// The server stops for good, and all that it knew is lost. What it has sent may still arrive.
pub fn Cluster.crash(edit self, id: ServerId) {
  require @can_spare(id)

  // Just this server stops, and no lot loses its last copy.
  claim every other: ServerId {
    @servers.has(other) == ((old @servers).has(other) and other != id)
  }

  claim every lot: LotId {
    if (old self).has_any_copy(lot) { @has_any_copy(lot) }
  }

  _ = @servers.swap_remove(id)
}

// Starts an empty server in place of one that has crashed, and has the keeper announce it.
pub fn Cluster.replace(edit self, failed: ServerId) -> List<Envelope> {
  require not @is_running(failed) and not @is_running(failed.replacement())

  servers = @servers.map((id, _) => Address.server(id))
  @recent = @recent.filter(id => @outcome(id) is none)
  @keeper.replace(failed, servers + @recent.map(id => Address.clerk(id)))

  id = failed.replacement()
  @servers[id] = Server.joining(id, @keeper.roster)
  @send_pending(:keeper) + @send_pending(:server(id))
}

pub fn Cluster.outcome(self, id: OrderId) -> read Outcome? { (try @clerks.get(id)).outcome() }

pub fn Cluster.try_number(self, id: OrderId) -> TryNumber { @clerks[id].try_number }

pub fn Cluster.chains(self) -> [Chain] { @keeper.roster.chains }

// The lot as each of its replicas has it, from head to tail.
pub fn Cluster.copies(self, lot: LotId) -> List<Lot> {
  @keeper.roster.chain(lot).map(id => @servers[id].replicas[lot].lot)
}
