// The rules that the roster's keeper follows. It tells the other nodes when a server has been
// replaced. It never sees an order, and sends nothing while no server fails.
import ./messages { Address, Message, Outbox }
import ./roster { Roster, ServerId }

pub type Keeper {
  pub readonly roster: Frozen<Roster>,
  unaware: Set<Address> = Set(),  // The nodes that haven't yet replied to the latest roster.
}

pub fn Keeper.new(roster: Frozen<Roster>) -> Keeper { Keeper { roster } }

// The new roster goes out to `audience` at the next `retry`.
pub fn Keeper.replace(edit self, failed: ServerId, audience: [Address]) {
  @roster = Frozen.of(@roster.replacing(failed))
  @unaware = Set.of(audience)
}

pub fn Keeper.receive(edit self, from: Address, message: Message) {
  :heard(epoch) = message else panic("the keeper was sent a message for another kind of node")
  if epoch == @roster.epoch { _ = @unaware.swap_remove(from) }
}

pub fn Keeper.retry(self, edit outbox: Outbox) {
  for node in @unaware { outbox.send(node, :announce(@roster)) }
}
