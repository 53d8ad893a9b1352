// The rules that the roster's keeper follows. It tells the other nodes when a server has been
// replaced. It never sees an order, and sends nothing while no server fails.
import ./messages { Address, Message, Outbox }
import ./roster { Roster, ServerId }

pub type Keeper {
  pub readonly roster: Frozen<Roster>,
  pub readonly unaware: Set<Address> = Set(),  // Those that haven't replied to the latest roster.
}

pub fn Keeper.new(roster: Frozen<Roster>) -> Keeper { Keeper { roster } }

// The new roster goes out to `audience` at the next `send_pending`.
pub fn Keeper.replace(edit self, failed: ServerId, audience: [Address]) {
  claim roster.is_replacement(old @roster.value, @roster.value, failed)
  claim every node in audience { @unaware.has(node) }

  @roster = Frozen.of(@roster.replacing(failed))
  @unaware = Set.of(audience)
}

pub fn Keeper.receive(edit self, from: Address, message: Message) {
  claim identical(@roster, old @roster)

  // A node is told until it says that it has the latest roster.
  claim every node: Address {
    @unaware.has(node)
      == ((old @unaware).has(node) and not (node == from and message == :heard(@roster.epoch)))
  }

  :heard(epoch) = message else panic("the keeper was sent a message for another kind of node")
  if epoch == @roster.epoch { _ = @unaware.swap_remove(from) }
}

pub fn Keeper.send_pending(self, edit outbox: Outbox) {
  claim outbox.since(old outbox).map(envelope => envelope.to) == @unaware.keys()
  claim every envelope in outbox.since(old outbox) { envelope.message == :announce(@roster) }

  for node in @unaware { outbox.send(node, :announce(@roster)) }
}
