// Which servers hold each lot, and so where an order goes next.
import ./orders { LotId }

// A seat is a position in the plan's list of servers. A failed server never comes back, and the one
// that replaces it is the next generation in its seat.
pub data ServerId { seat: Size, generation: Size }

pub fn ServerId.first(seat: Size) -> ServerId { ServerId { seat, generation: 1 } }

pub fn ServerId.replacement(self) -> ServerId {
  claim result.seat == @seat and result.generation == @generation + 1

  ServerId { ..self, generation: @generation + 1 }
}

// The servers that hold one lot, from head to tail.
pub type Chain = List<ServerId> where it.size > 0

// Each replacement makes a roster with a higher epoch. Nodes hear of it at different times.
pub type Roster { pub readonly chains: List<Chain>, pub readonly epoch: Size = 0 }

pub fn Roster.new(take chains: List<Chain>) -> Roster { Roster { chains } }

pub spec fn Roster.members(self, lot: LotId) -> [ServerId] { @chains.get(Int(lot)) else [] }

pub spec fn Roster.starts_at(self, lot: LotId, server: ServerId) -> Bool {
  @members(lot).first() == server
}

pub spec fn Roster.ends_at(self, lot: LotId, server: ServerId) -> Bool {
  @members(lot).last() == server
}

pub spec fn Roster.has_link(self, lot: LotId, ahead: ServerId, behind: ServerId) -> Bool {
  chain = @members(lot)
  any i in 1..chain.size { chain[i - 1] == ahead and chain[i] == behind }
}

// Whether `server` is on the chain, and `member` is further along it.
pub spec fn is_ahead(chain: [ServerId], server: ServerId, member: ServerId) -> Bool {
  chain.find(server) is some(earlier) and chain.find(member) is some(later) and earlier < later
}

// Whether `member` is still on the chain, and nobody has got ahead of it.
pub spec fn keeps_place(before: [ServerId], after: [ServerId], member: ServerId) -> Bool {
  after.has(member) and every server: ServerId {
    if is_ahead(after, server, member) { is_ahead(before, server, member) }
  }
}

// Takes a failed server off its chains, and adds its replacement at their tails.
//
// It's safe for a node to act on an old roster because of how this works: only failed servers
// leave, and nobody joins ahead of a member. So an order that follows any roster skips no live
// replica, except for a new tail, which gets its copy from a server that has heard of it.
pub fn Roster.replacing(self, failed: ServerId) -> Roster {
  claim is_replacement(self, result, failed)

  Roster { chains: @chains.map(chain => replace_member(chain, failed)), epoch: @epoch + 1 }
}

pub spec fn is_replacement(before: Roster, after: Roster, failed: ServerId) -> Bool {
  after.epoch > before.epoch
    and after.chains.size == before.chains.size
    and every lot, chain in before.chains { is_repaired(chain, after.chains[lot], failed) }
}

pub spec fn is_repaired(before: [ServerId], after: [ServerId], failed: ServerId) -> Bool {
  // Only the failed server leaves, and nobody joins ahead of a member.
  (every member in before { member == failed or keeps_place(before, after, member) })
    and not after.has(failed)
    // Only its replacement joins, as the tail of the chains that it was on.
    and if before.has(failed) {
      after.last() is some(tail)
        and tail.seat == failed.seat
        and tail.generation == failed.generation + 1
        and every server in after { server == tail or before.has(server) }
    } else {
      after == before
    }
}

fn replace_member(chain: Chain, failed: ServerId) -> Chain {
  claim is_repaired(chain, result, failed)

  if not chain.has(failed) { return chain }
  chain.filter(server => server != failed) + [failed.replacement()]
}

// Keeps whichever is newer, since announcements can arrive out of order.
pub fn adopt(edit known: Frozen<Roster>, announced: Frozen<Roster>) {
  claim known.epoch == max((old known).epoch, announced.epoch)
  claim identical(known, old known)
    or identical(known, announced) and known.epoch > (old known).epoch

  if announced.epoch > known.epoch { known = announced }
}

pub fn Roster.lots_of(self, server: ServerId) -> List<LotId> {
  claim every lot: LotId { result.has(lot) == @members(lot).has(server) }

  var lots = List<LotId>()
  for index, chain in @chains {
    if chain.has(server) { lots.push(LotId(index)) }
  }

  lots
}

pub fn Roster.chain(self, lot: LotId) -> [ServerId] { @chains[Int(lot)] }

pub fn Roster.head(self, lot: LotId) -> ServerId {
  claim @starts_at(lot, result)

  @chain(lot)[0]
}

pub fn Roster.tail(self, lot: LotId) -> ServerId {
  claim @ends_at(lot, result)

  chain = @chain(lot)
  chain[chain.size - 1]
}

// Returns none for the tail.
pub fn Roster.successor(self, lot: LotId, server: ServerId) -> ServerId? {
  claim if result is some(behind) { @has_link(lot, server, behind) } else { @ends_at(lot, server) }

  @chain(lot).get(@position(lot, server) + 1)
}

// Returns none for the head.
pub fn Roster.predecessor(self, lot: LotId, server: ServerId) -> ServerId? {
  claim if result is some(ahead) { @has_link(lot, ahead, server) } else { @starts_at(lot, server) }

  @chain(lot).get(@position(lot, server) - 1)
}

fn Roster.position(self, lot: LotId, server: ServerId) -> Int {
  @chain(lot).find(server) else panic("a server is on the chain of each lot that it holds")
}
