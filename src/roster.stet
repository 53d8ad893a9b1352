// Which servers hold each lot, and so where an order goes next.
import ./orders { LotId }

// A seat is a position in the plan's list of servers. A failed server never comes back, and the one
// that replaces it is the next generation in its seat.
pub data ServerId { seat: Size, generation: Size }

pub fn ServerId.first(seat: Size) -> ServerId { ServerId { seat, generation: 1 } }

pub fn ServerId.replacement(self) -> ServerId { ServerId { ..self, generation: @generation + 1 } }

// The servers that hold one lot, from head to tail.
pub type Chain = List<ServerId> where it.size > 0

// Each replacement makes a roster with a higher epoch. Nodes hear of it at different times.
pub type Roster { pub readonly chains: List<Chain>, pub readonly epoch: Size = 0 }

pub fn Roster.new(take chains: List<Chain>) -> Roster { Roster { chains } }

// Takes a failed server off its chains, and adds its replacement at their tails.
//
// It's safe for a node to act on an old roster because of how this works: only failed servers
// leave, and nobody joins ahead of a member. So an order that follows any roster skips no live
// replica, except for a new tail, which gets its copy from a server that has heard of it.
pub fn Roster.replacing(self, failed: ServerId) -> Roster {
  Roster { chains: @chains.map(chain => replace_member(chain, failed)), epoch: @epoch + 1 }
}

fn replace_member(chain: Chain, failed: ServerId) -> Chain {
  if not chain.has(failed) { return chain }
  chain.filter(server => server != failed) + [failed.replacement()]
}

// Keeps whichever is newer, since announcements can arrive out of order.
pub fn adopt(edit known: Frozen<Roster>, announced: Frozen<Roster>) {
  if announced.epoch > known.epoch { known = announced }
}

pub fn Roster.lots_of(self, server: ServerId) -> List<LotId> {
  var lots = List<LotId>()
  for index, chain in @chains {
    if chain.has(server) { lots.push(LotId(index)) }
  }

  lots
}

pub fn Roster.chain(self, lot: LotId) -> [ServerId] { @chains[Int(lot)] }

pub fn Roster.head(self, lot: LotId) -> ServerId { @chain(lot)[0] }

pub fn Roster.tail(self, lot: LotId) -> ServerId {
  chain = @chain(lot)
  chain[chain.size - 1]
}

// Returns none for the tail.
pub fn Roster.successor(self, lot: LotId, server: ServerId) -> ServerId? {
  @chain(lot).get(@position(lot, server) + 1)
}

// Returns none for the head.
pub fn Roster.predecessor(self, lot: LotId, server: ServerId) -> ServerId? {
  @chain(lot).get(@position(lot, server) - 1)
}

fn Roster.position(self, lot: LotId, server: ServerId) -> Int {
  @chain(lot).find(server) else panic("a server is on the chain of each lot that it holds")
}
