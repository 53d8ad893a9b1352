// The rule for filling an order from as few of its shade's lots as it can.
import ./orders { Line, Quantity }
import ./stock { Count, Reading }

pub type Choice =
  | enough(List<Line>)  // In the plan's order.
  | short(has: Count)

// Empties the largest lots until some lot has all that's still needed, and takes that from the
// smallest such lot. Ties go to the lot that's first in the plan.
pub fn choose(readings: [Reading], boxes: Quantity) -> Choice {
  largest_first = readings.sorted_by(reading => (-reading.boxes, reading.lot))
  var lines = List<Line>(), needed = boxes
  for at, largest in largest_first {
    if largest.boxes >= needed {
      smallest = largest_first[at..]
          .filter(reading => reading.boxes >= needed)
          .min_by(reading => (reading.boxes, reading.lot))
        else panic("the largest has enough")
      lines.push(smallest.line(needed))
      return :enough(lines.sorted_by(line => line.lot))
    }

    if largest.boxes > 0 { lines.push(largest.line(largest.boxes)) }
    needed -= largest.boxes
  }

  // The counts are never added up, since a sum that's enough may not fit in an Int.
  :short(boxes - needed)
}
