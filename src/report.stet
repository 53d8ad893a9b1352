// The text that's printed when a run has ended.
import unicode
import ./orders { LotId, Order, OrderId, Refusal, TryNumber }
import ./plan { Plan }
import ./simulator { Run }

// `sequence` is the committed orders, one at a time.
pub fn describe(plan: Plan, run: Run, sequence: [Order]) -> Text {
  traffic = run.traffic
  section("Failures", failure_rows(plan, run))
    + section("Outcomes", outcome_rows(plan, run))
    + section("One at a time", sequence_rows(plan, run, sequence))
    + section("Final stock", stock_rows(plan, run))
    + "Messages: {traffic.sent} sent, {traffic.dropped} dropped, {traffic.repeated} repeated"
}

fn section(title: Str, rows: [List<Text>]) -> Text {
  if rows.is_empty() { return "{title}\n  none\n\n" }
  var text = "{title}\n"
  for line in unicode.format_table(rows, []).lines() { text.add("  {line}\n") }
  text + "\n"
}

fn failure_rows(plan: Plan, run: Run) -> List<List<Text>> {
  run.failures.map(failure => {
    replacement = plan.server_name(failure.server.replacement())
    [
      plan.server_name(failure.server),
      "failed at {failure.at} ms",
      "replaced by {replacement} at {failure.replaced_at} ms",
    ]
  })
}

fn outcome_rows(plan: Plan, run: Run) -> List<List<Text>> {
  List.filled_by(run.outcomes.size, index => {
    planned = plan.orders[index]
    match run.outcomes[index] {
      :decided(order, :committed(_)) if order.try_number == 1 => [planned.name, "committed"]
      :decided(order, :committed(_)) => [planned.name, "committed", "on try {order.try_number}"]
      :decided(order, :rejected(lot, reason)) => [
        planned.name,
        "rejected",
        explain(plan, lot, reason) + try_suffix(order.try_number),
      ]
      :unplaced(try_number, has) => {
        reason = "short: the {planned.request.shade} lots have only {has.with_noun("box", "boxes")}"
        [planned.name, "rejected", reason + try_suffix(try_number)]
      }
      :late(try_number) => {
        until = planned.until else panic("only an order with an until is given up")
        [planned.name, "rejected", "late: given up at {until} ms{try_suffix(try_number)}"]
      }
    }
  })
}

pub fn try_suffix(number: TryNumber) -> Text {
  if number == 1 { "" } else { ", on try {number}" }
}

fn explain(plan: Plan, id: LotId, reason: Refusal) -> Text {
  lot = plan.lots[Int(id)]
  match reason {
    :outdated(read, current) =>
      "outdated: it read {lot.name} at version {read}, and found {current}"
    :wrong_shade => "wrong shade: {lot.name} is {lot.opening.shade}"
    :short(has) => "short: {lot.name} has only {has.with_noun("box", "boxes")}"
  }
}

fn sequence_rows(plan: Plan, run: Run, sequence: [Order]) -> List<List<Text>> {
  claim result.size == sequence.size
  claim every turn, order in sequence { result[turn].get(1) == plan.order_name(order.id) }

  List.filled_by(sequence.size, index => {
    order = sequence[index]
    lines = order.lines.map(line => "{plan.lot_name(line.lot)}:{line.boxes}").join(" ")
    :decided(_, :committed(after)) =
      run.outcomes[Int(order.id)] else panic("the sequence has only commits")
    ["{index + 1}.", plan.order_name(order.id), "takes {lines}{constraints(plan, after.list())}"]
  })
}

// Text to add to an order's line, which names the orders that have to come first.
pub fn constraints(plan: Plan, after: [OrderId]) -> Text {
  if after.is_empty() { "" } else { " after {after.map(id => plan.order_name(id)).join(" ")}" }
}

// The audit has checked that a lot's replicas agree, so this shows the head's.
fn stock_rows(plan: Plan, run: Run) -> List<List<Text>> {
  List.filled_by(plan.lots.size, index => {
    lot = run.copies[index][0]
    boxes = lot.boxes.with_noun("box", "boxes")
    servers = run.chains[index].map(server => plan.server_name(server)).join(" ")
    [plan.lots[index].name, lot.shade, boxes, "version {lot.version}", "on {servers}"]
  })
}
