import ./helpers { committed_after }
import ./orders { Quantity, Verdict, Version }

// Each of these orders wants boxes from the only lot, which starts with 10.
fn outcome(id: Int, boxes: Quantity, version: Version, take verdict: Verdict) -> Outcome {
  lines: List<Line> = [Line { lot: LotId(0), boxes, version }]
  :decided(Order { id: OrderId(id), shade: "ivory", lines }, verdict)
}

fn after(ids: [Int]) -> Verdict { committed_after(ids.map(id => OrderId(id))) }

fn lot_without(takes: [Quantity]) -> Lot {
  var lot = Lot.new("ivory", 10)
  for boxes in takes {
    line = Line { lot: LotId(0), boxes, version: lot.version }
    if lot.refusal("ivory", line) is none { lot.fill("ivory", line) }
  }

  lot
}

fn sequence_of(outcomes: [Outcome], take copies: List<Lot>) -> List<Int> {
  one_at_a_time([lot_without([])], outcomes, [copies]).map(order => Int(order.id))
}

test "the sequence follows the constraints, and leaves out rejected orders" {
  outcomes = [
    outcome(0, 3, 1, after([2])),
    outcome(1, 9, 0, :rejected(LotId(0), :outdated(0, 1))),
    outcome(2, 4, 0, after([])),
    :unplaced(1, 3),
  ]
  expect sequence_of(outcomes, [lot_without([4, 3]), lot_without([4, 3])]) == [2, 0]
}

test "constraints that form a cycle are caught" {
  outcomes = [outcome(0, 1, 0, after([1])), outcome(1, 1, 1, after([0]))]
  expect sequence_of(outcomes, [lot_without([1, 1])]) fails :cycle
}

test "a missing constraint is caught, and so are two commits on one version" {
  outcomes = [outcome(0, 1, each(1, 0), after([])), outcome(1, 1, 0, after([]))]
  expect sequence_of(outcomes, [lot_without([1, 1])]) fails :cannot_replay(_)
}

test "a replica that has the right count at the wrong version is caught" {
  outcomes = [outcome(0, 4, 0, after([]))]
  expect sequence_of(outcomes, [lot_without([2, 2])]) fails :stock_differs(_)
}

test "an overdrawn lot is caught" {
  expect sequence_of([outcome(0, 11, 0, after([]))], [lot_without([10])]) fails :cannot_replay(_)
}

test "a replica that missed a commit, or made it twice, is caught" {
  wrong = each(lot_without([]), lot_without([4, 4]))
  expect sequence_of([outcome(0, 4, 0, after([]))], [lot_without([4]), wrong]) fails :stock_differs(
    _
  )
}
