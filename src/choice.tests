import ./orders { LotId }

// Each lot is at a version of its own.
fn readings_of(counts: [Count]) -> List<Reading> {
  List.filled_by(counts.size, lot => Reading { lot: LotId(lot), boxes: counts[lot], version: lot })
}

fn chosen(counts: [Count], boxes: Quantity) -> Text {
  match choose(readings_of(counts), boxes) {
    :enough(lines) => lines.map(line => "{Int(line.lot)}:{line.boxes}").join(" ")
    :short(has) => "only {has}"
  }
}

const most = Int.max_value()

expect chosen([50, 20, 20], 15) == "1:15"
expect chosen([10, 30, 8, 30], 65) == "1:30 2:5 3:30"
expect chosen([5, 5, 5], 7) == "0:5 1:2"
expect chosen([0, 3, 0, 4], 7) == "1:3 3:4"
expect chosen([0, 3, 0, 4], 8) == "only 7"
expect chosen([], 1) == "only 0"
expect chosen([most - 1, most - 1, most - 1], most) == "0:{most - 1} 1:1"

// Follows the rule word for word, one lot at a time.
fn model(counts: [Count], boxes: Quantity) -> Choice {
  if counts.sum() < boxes { return :short(counts.sum()) }

  var left = readings_of(counts), lines = List<Line>(), needed = Int(boxes)
  while needed > 0 {
    var best = 0
    fits = left.any(reading => reading.boxes >= needed)
    for at, reading in left {
      is_better = if fits {
        reading.boxes >= needed and (left[best].boxes < needed or reading.boxes < left[best].boxes)
      } else {
        reading.boxes > left[best].boxes
      }

      if is_better { best = at }
    }

    taken = left.remove(best)
    lines.push(Line { lot: taken.lot, boxes: min(needed, taken.boxes), version: taken.version })
    needed -= min(needed, taken.boxes)
  }

  :enough(lines.sorted_by(line => line.lot))
}

test "every small shade is chosen from as the model does, whichever reply came first" {
  for code in 0..5.pow(5) {
    counts: List<Count> = List.filled_by(5, lot => code / 5.pow(lot) % 5)
    for boxes in 1..=21 {
      expected = model(counts, boxes)
      expect choose(readings_of(counts), boxes) == expected
      expect choose(readings_of(counts).reversed(), boxes) == expected
    }
  }
}

test "no fewer lots would have been enough" (sizes: List<u8>, extra: u8) {
  counts: List<Count> = sizes.map(size => Int(size))
  boxes = 1 + counts.sum() * extra / 255
  expect choose(readings_of(counts), boxes) == model(counts, boxes)
  if choose(readings_of(counts), boxes) is :enough(lines) {
    expect counts.sorted().last_items(lines.size - 1).sum() < boxes
  }
}
