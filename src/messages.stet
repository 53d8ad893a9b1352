// What the nodes say to each other. Any message may be dropped, repeated or overtaken.
import ./orders { LotId, OrderId, Ticket, TryId, TryNumber, Verdict }
import ./replica { Replica }
import ./roster { Roster, ServerId }
import ./stock { Reading }

// Each order has a clerk of its own, so no node sees every order.
pub type Address = server(ServerId) | clerk(OrderId) | keeper

pub type Message =
  | read(LotId, TryNumber)         // from a clerk to a lot's tail
  | reading(Reading, TryNumber)    // the reply to that
  | prepare(Ticket)                // an order on its way out
  | settle(LotId, TryId, Verdict)  // its verdict on the way back
  | answer(TryNumber, Verdict)     // the last step back, to the clerk
  | announce(Frozen<Roster>)       // from the keeper, after a replacement
  | heard(epoch: Size)             // the reply to that
  | fetch(LotId)                   // from a replacement to the server ahead of it
  | state(LotId, Frozen<Replica>)  // the reply to that

pub data Envelope { from: Address, to: Address, message: Message }

// A message may be sent millions of times, and what it carries is kept all along a chain. So any
// part of one that grows with the plan has to be shared, and not copied.
pub fn Envelope.duplicate(self) -> Envelope {
  claim never allocates

  self
}

// The messages that a node sends in one step.
pub type Outbox { from: Address, pub readonly envelopes: List<Envelope> = [] }

pub fn Outbox.new(from: Address) -> Outbox { Outbox { from } }

pub spec fn Outbox.follows(self, earlier: Outbox) -> Bool {
  earlier.envelopes.is_prefix_of(@envelopes)
}

pub spec fn Outbox.since(self, earlier: Outbox) -> [Envelope] {
  @envelopes[min(earlier.envelopes.size, @envelopes.size)..]
}

pub fn Outbox.send(edit self, to: Address, take message: Message) {
  @envelopes.push(Envelope { from: @from, to, message })
}
