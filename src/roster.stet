// Which servers hold each lot, and so where an order goes next.
import ./orders { LotId }

// A server's position in the plan.
pub type ServerId = distinct Int

// The servers that hold one lot, from head to tail.
pub type Chain = List<ServerId> where it.size > 0

pub type Roster { pub readonly chains: List<Chain> }

pub fn Roster.new(take chains: List<Chain>) -> Roster { Roster { chains } }

pub fn Roster.chain(self, lot: LotId) -> [ServerId] { @chains[Int(lot)] }

pub fn Roster.head(self, lot: LotId) -> ServerId { @chain(lot)[0] }

pub fn Roster.tail(self, lot: LotId) -> ServerId {
  chain = @chain(lot)
  chain[chain.size - 1]
}

// Returns none for the tail.
pub fn Roster.successor(self, lot: LotId, server: ServerId) -> ServerId? {
  @chain(lot).get(@position(lot, server) + 1)
}

// Returns none for the head.
pub fn Roster.predecessor(self, lot: LotId, server: ServerId) -> ServerId? {
  @chain(lot).get(@position(lot, server) - 1)
}

fn Roster.position(self, lot: LotId, server: ServerId) -> Int {
  @chain(lot).find(server) else panic("a server is on the chain of each lot that it holds")
}
