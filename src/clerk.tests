import ./orders { Want }
import ./roster { ServerId }

fn answered_clerk(server: ServerId) -> Clerk {
  request = Request { shade: "ivory", wants: [Want { lot: LotId(0), boxes: 1 }] }
  var clerk = Clerk.new(OrderId(0), request, Frozen.of(Roster.new([[server]])))
  var outbox = Outbox.new(:clerk(OrderId(0)))
  clerk.receive(:version(LotId(0), 0), edit outbox)
  clerk.confirm(edit outbox)
  clerk.receive(:answer(1, :committed([])), edit outbox)
  expect clerk.outcome() is not none
  clerk
}

test "a clerk that has its answer keeps nothing of its roster" {
  expect answered_clerk(ServerId.first(0)) == answered_clerk(ServerId.first(1))
}
