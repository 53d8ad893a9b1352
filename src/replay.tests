// Checks reports against their plans from their text alone, so it shares no code with the audit.
import server/scenarios
import ./main { output_of, tiles }

type Small = Int where 1 <= it <= 8

test "the printed sequence of an invented plan replays to the printed stock" (
  seed: u16,
  lots: Small,
  failures: Small,
  drop: Small,
) with scenarios {
  shape = "--lots {lots} --orders 30 --replicas {2 + seed % 2} --failures {failures}"
  input = tiles("invent --seed {seed} {shape}").stdout
  report = output_of(input, "--seed {seed} --drop {(drop - 1) * 10}")
  expect section(report, "Failures").size == failures and report.contains("committed")
  expect_report_replays(input, report)
}

fn expect_report_replays(plan_text: Str, report: Str) {
  var shelves = Map<Str, Shelf>(), orders = Map<Str, List<Str>>()
  for words in lines_of(plan_text) {
    if words[0] == "lot" {
      shelves[words[1]] = Shelf { shade: words[2], counts: [number(words[3])] }
    }

    if words[0] == "order" { orders[words[1]] = words }
  }

  outcomes = section(report, "Outcomes")
  sequence = section(report, "One at a time")
  expect outcomes.map(words => words[0]) == orders.keys()
  expect outcomes.filter(words => words[1] == "committed").map(words => words[0]).sorted()
    == sequence.map(words => words[1]).sorted()

  // Subtractions come out the same in any order, so it's each row's constraints that test its
  // place.
  for index, row in sequence {
    order = orders[row[1]]
    var after = List<Str>()
    for want in wants_of(order) {
      (lot, some(count)) = want.cut(':') else panic("a want has a colon")
      edit shelf = shelves[lot]
      expect shelf.boxes() >= number(count) and shelf.shade == order[2]
      shelf.counts.push(shelf.boxes() - number(count))
      if shelf.last_taker is some(taker) { after.push_unique(taker) }
      shelf.last_taker = order[1]
    }

    constraints = if after.is_empty() { "" } else { " after {after.join(" ")}" }
    expect row.join(" ") == "{index + 1}. {order[1]} takes {wants_of(order).join(" ")}{constraints}"
  }

  expect section(report, "Final stock").map(words => words[..6].join(" "))
    == shelves.map((name, shelf) => {
      "{name} {shelf.shade} {shelf.boxes().with_noun("box", "boxes")} version {shelf.version()}"
    })

  for row in outcomes {
    if row[1] != "committed" { expect_true_reason(row[2..], orders[row[0]], shelves) }
  }
}

fn expect_true_reason(reason: [Str], order: [Str], shelves: Map<Str, Shelf>) {
  wants = Map.of(wants_of(order), want => (want.cut(':').0, number(want.cut(':').1 else "")))
  expect match reason {
    ["wrong", "shade:", lot, "is", shade] =>
      wants.has(lot) and shelves[lot].shade == shade and shade != order[2]
    ["short:", lot, "has", "only", count, _] =>
      shelves[lot].counts.has(number(count)) and number(count) < wants[lot]
    ["outdated:", "it", "read", lot, "at", "version", seen, "and", "found", found] =>
      wants.has(lot) and number(seen.trim_suffix(",")) < number(found) <= shelves[lot].version()
    else => false
  }
}

fn lines_of(text: Str) -> List<List<Str>> { text.lines().map(line => line.words().list()) }

fn section(report: Str, title: Str) -> List<List<Str>> {
  (_, some(rest)) = report.cut_text("{title}\n") else panic("a section is missing")
  lines_of(rest.cut_text("\n\n").0).filter(words => words != ["none"])
}

fn number(word: Str) -> Int { word.to_int() else panic("not a number") }

// A lot's count at each of its versions, and the order that made the latest.
data Shelf { shade: Str, counts: List<Int>, last_taker: Str? = none }

fn Shelf.version(self) -> Int { @counts.size - 1 }
fn Shelf.boxes(self) -> Int { @counts[@version()] }

fn wants_of(order: [Str]) -> List<Str> { order.filter(word => word.has(':')) }
