import ./orders { LotId, Quantity }

fn line(boxes: Quantity, version: Version) -> Line { Line { lot: LotId(0), boxes, version } }

test "a lot can be emptied, but not overdrawn" {
  var lot = Lot.new("ivory", 10)
  expect lot.refusal("ivory", line(11, 0)) == :short(10)
  expect lot.refusal("ivory", line(10, 0)) is none

  lot.fill("ivory", line(10, 0))
  expect lot.boxes == 0
  expect lot.refusal("ivory", line(1, 1)) == :short(0)
}

test "a line that was read before the last change is outdated, even if there are boxes for it" {
  var lot = Lot.new("ivory", 10)
  lot.fill("ivory", line(1, 0))
  expect lot.refusal("ivory", line(1, 0)) == :outdated(0, 1)
  expect lot.refusal("ivory", line(1, 1)) is none
}

expect Lot.new("ivory", 10).refusal("slate", line(1, 0)) == :wrong_shade
