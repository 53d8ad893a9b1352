// What an order asks for, and the answers that it can get.
import ./constraints { Constraints }

// An order's or a lot's position in the plan. Every chain visits its lots in the order of their
// ids.
pub type OrderId = distinct Int
pub type LotId = distinct Int

// An order that's outdated may be placed again. Servers decide each try by itself, so that a
// delayed message about one can't be taken for another's.
pub type TryNumber = Int where 1 <= it <= 1_000_000
pub data TryId { order: OrderId, number: TryNumber }

// How many orders have taken boxes from a lot.
pub type Version = Size
pub type Quantity = Int where it >= 1

// What a customer asks for, before anyone has read the lots.
pub data Want { lot: LotId, boxes: Quantity }

pub type Wants = List<Want> where it.size > 0, every i in 1..it.size { it[i - 1].lot < it[i].lot }

// The orders for one shade share its list of lots, which may be long, or empty.
pub type Demand = named(Wants) | by_shade(boxes: Quantity, lots: Frozen<List<LotId>>)

pub data Request { shade: Text, demand: Demand, tries: TryNumber = 1 }

// The lots that each try reads.
pub spec fn Request.lots(self) -> [LotId] {
  match @demand {
    :named(wants) => wants.map(want => want.lot)
    :by_shade(_, lots) => lots.value
  }
}

pub fn Request.lot_count(self) -> Size {
  claim result == @lots().size

  match @demand {
    :named(wants) => wants.size
    :by_shade(_, lots) => lots.value.size
  }
}

pub fn Request.lot(self, index: Size) -> LotId {
  claim @lots().get(index) == result

  match @demand {
    :named(wants) => wants[index].lot
    :by_shade(_, lots) => lots.value[index]
  }
}

// The boxes that an order wants from one lot, and the version of that lot which it's based on.
pub data Line { lot: LotId, boxes: Quantity, version: Version }

// An order as it's placed on one try. Orders wait for each other along their chains. They can't
// deadlock, as they all go the same way.
pub data Order { id: OrderId, try_number: TryNumber = 1, shade: Text, lines: List<Line> }
  where lines.size > 0, every i in 1..lines.size { lines[i - 1].lot < lines[i].lot }

pub spec fn Order.is_for(self, request: Request) -> Bool {
  @shade == request.shade and match request.demand {
    :named(wants) => @lines.size == wants.size and every i, line in @lines {
      wants.get(i) is some(want) and line.lot == want.lot and line.boxes == want.boxes
    }
    :by_shade(boxes, lots) => @lines.sum(line => line.boxes) == boxes
      and every line in @lines { lots.value.has(line.lot) }
  }
}

// Why a lot can't fill its line of an order.
pub type Refusal = outdated(read: Version, current: Version) | wrong_shade | short(has: Int)

// A committed order comes `after` the orders that made the versions which it read.
pub type Verdict = committed(after: Constraints) | rejected(lot: LotId, reason: Refusal)

// An order on its way out. It has reached line `step`, and has gathered the orders in `after`.
pub data Ticket { order: Frozen<Order>, step: Size, after: Constraints }
  where step < order.lines.size

pub fn Ticket.new(take order: Order) -> Ticket {
  Ticket { order: Frozen.of(order), step: 0, after: Constraints.new() }
}

pub fn Ticket.try_id(self) -> TryId {
  claim result.order == @order.id and result.number == @order.try_number

  TryId { order: @order.id, number: @order.try_number }
}

pub fn Ticket.line(self) -> Line {
  claim @order.lines.get(@step) == result

  @order.lines[@step]
}
