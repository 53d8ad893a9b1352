// The rule for filling an order from as few of its shade's lots as it can.
import ./orders { Line, Quantity }
import ./stock { Count, Reading }

pub type Choice =
  | enough(List<Line>)  // In the plan's order.
  | short(has: Count)

// Empties the largest lots until some lot has all that's still needed, and takes that from the
// smallest such lot. Ties go to the lot that's first in the plan.
pub fn choose(readings: [Reading], boxes: Quantity) -> Choice {
  // An order is turned away exactly when the counts add up to too few, and is told their sum.
  claim (result is :short(_)) == (total(readings) < boxes)
  claim if result is :short(has) { has == total(readings) }

  // Otherwise it takes just what it asked for, and no more from a lot than that was seen to have.
  claim if result is :enough(lines) {
    lines.sum(line => line.boxes) == boxes and every line in lines { is_covered(line, readings) }
  }

  largest_first = readings.sorted_by(reading => (-reading.boxes, reading.lot))
  var lines = List<Line>(), needed = boxes
  for at, largest in largest_first {
    invariant needed >= 1 and needed == boxes - total(largest_first[..at])
    invariant lines.sum(line => line.boxes) == boxes - needed
    invariant every line in lines { is_covered(line, readings) }

    if largest.boxes >= needed {
      smallest = largest_first[at..]
          .filter(reading => reading.boxes >= needed)
          .min_by(reading => (reading.boxes, reading.lot))
        else panic("the largest has enough")
      lines.push(smallest.line(needed))
      return :enough(lines.sorted_by(line => line.lot))
    }

    if largest.boxes > 0 { lines.push(largest.line(largest.boxes)) }
    needed -= largest.boxes
  }

  // The counts are never added up, since a sum that's enough may not fit in an Int.
  :short(boxes - needed)
}

pub spec fn total(readings: [Reading]) -> Int { readings.sum(reading => reading.boxes) }

pub spec fn is_covered(line: Line, readings: [Reading]) -> Bool {
  any reading in readings {
    line.lot == reading.lot and line.version == reading.version and line.boxes <= reading.boxes
  }
}
