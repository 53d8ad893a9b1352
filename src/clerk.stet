// The rules that an order's clerk follows. It reads the order's lots, hands the order to the first
// server of its chain, and waits for the answer. It decides nothing itself.
import ./messages { Message, Outbox }
import ./orders { Line, LotId, Order, OrderId, Request, Ticket, Verdict, Version }
import ./roster { Roster }

// The order as it was placed, and what became of it.
pub data Outcome { order: Order, verdict: Verdict }

type Stage = reading(Map<LotId, Version>) | placed(Ticket) | answered(Outcome)

pub type Clerk {
  id: OrderId,
  request: Request,
  roster: Frozen<Roster>,
  stage: Stage = :reading(Map()),
  is_confirmed: Bool = false,
}

// A new clerk sends its first reads at its first `retry`.
pub fn Clerk.new(id: OrderId, take request: Request, roster: Frozen<Roster>) -> Clerk {
  Clerk { id, request, roster }
}

pub fn Clerk.outcome(self) -> read Outcome? {
  if @stage is :answered(outcome) { outcome } else { none }
}

// The customer says to go ahead. By now, what the clerk has read may be outdated.
pub fn Clerk.confirm(edit self, edit outbox: Outbox) {
  @is_confirmed = true
  @place_if_ready(edit outbox)
}

pub fn Clerk.receive(edit self, message: Message, edit outbox: Outbox) {
  match message {
    :version(lot, version) => if edit @stage is :reading(versions) and not versions.has(lot) {
      versions[lot] = version
      @place_if_ready(edit outbox)
    }
    :answer(verdict) => if @stage is :placed(ticket) {
      @stage = :answered(Outcome { order: copy ticket.order.value, verdict })
    }
    :announce(announced) => {
      roster.adopt(edit @roster, announced)
      outbox.send(:keeper, :heard(@roster.epoch))
    }
    else => panic("a clerk was sent a message for another kind of node")
  }
}

// Sends whatever still lacks a reply. Reads go to the tails, which are the first to hear of a
// commit.
pub fn Clerk.retry(self, edit outbox: Outbox) {
  match @stage {
    :reading(versions) => for want in @request.wants {
      if not versions.has(want.lot) {
        outbox.send(:server(@roster.tail(want.lot)), :read(want.lot))
      }
    }
    :placed(ticket) => outbox.send(:server(@roster.head(ticket.line().lot)), :prepare(ticket))
    :answered(_) => {}
  }
}

fn Clerk.place_if_ready(edit self, edit outbox: Outbox) {
  :reading(versions) = @stage else return
  if not @is_confirmed or versions.size < @request.wants.size { return }

  lines = @request.wants.map(want => Line {
    lot: want.lot,
    boxes: want.boxes,
    version: versions[want.lot],
  })

  @stage = :placed(Ticket.new(Order { id: @id, shade: @request.shade, lines }))
  @retry(edit outbox)
}
