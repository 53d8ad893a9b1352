// The lines that --trace prints, one for each event.
import ./messages { Address, Envelope, Message }
import ./orders { TryNumber }
import ./plan { Plan }
import ./report
import ./simulator { Event }

pub fn describe(plan: Plan, time: Int, event: Event) -> Text {
  what = match event {
    :delivered(envelope) => describe_envelope(plan, envelope)
    :dropped(envelope) => "{describe_envelope(plan, envelope)} (dropped)"
    :undeliverable(envelope) => "{describe_envelope(plan, envelope)} (nobody there)"
    :failed(id) => "{plan.server_name(id)} fails"
    :replaced(id) => "{plan.server_name(id.replacement())} replaces {plan.server_name(id)}"
    :gave_up(id, number, awaits_verdict) => {
      proviso = if awaits_verdict { " unless its try commits" } else { "" }
      "{node_name(plan, :clerk(id))} gives up{proviso}{report.try_suffix(number)}"
    }
  }

  "{"{time}".pad_start(6)} ms  {what}"
}

fn describe_envelope(plan: Plan, envelope: Envelope) -> Text {
  message = describe_message(plan, envelope.to, envelope.message)
    + (try_of(envelope.message).map(number => report.try_suffix(number)) else "")
  "{node_name(plan, envelope.from)} -> {node_name(plan, envelope.to)}: {message}"
}

// Returns none for a message that isn't about an order.
fn try_of(message: Message) -> TryNumber? {
  match message {
    :read(_, number) | :reading(_, number) | :answer(number, _) => number
    :prepare(ticket) => ticket.order.try_number
    :settle(_, id, _) => id.number
    :announce(_) | :heard(_) | :fetch(_) | :state(_, _) => none
  }
}

fn node_name(plan: Plan, node: Address) -> Text {
  match node {
    :server(id) => plan.server_name(id)
    :clerk(order) => "{plan.order_name(order)}'s clerk"
    :keeper => "the keeper"
  }
}

fn describe_message(plan: Plan, to: Address, message: Message) -> Text {
  match message {
    :read(lot, _) => "read {plan.lot_name(lot)}"
    :reading(reading, _) => {
      // The count matters only to a clerk that chooses the lots.
      chooses = to is :clerk(id) and plan.orders[Int(id)].request.demand is :by_shade(_, _)
      count = if chooses { " with {reading.boxes.with_noun("box", "boxes")}" } else { "" }
      "{plan.lot_name(reading.lot)} is at version {reading.version}{count}"
    }
    :prepare(ticket) => {
      lot = plan.lot_name(ticket.line().lot)
      "check {plan.order_name(ticket.order.id)} on {lot}{report.constraints(plan, ticket.after.list())}"
    }
    :settle(lot, id, verdict) => {
      action = if verdict is :committed(_) { "commit" } else { "reject" }
      "{action} {plan.order_name(id.order)} on {plan.lot_name(lot)}"
    }
    :answer(_, :committed(_)) => "committed"
    :answer(_, :rejected(_, _)) => "rejected"
    :announce(roster) => "use roster {roster.epoch}"
    :heard(epoch) => "using roster {epoch}"
    :fetch(lot) => "send a copy of {plan.lot_name(lot)}"
    :state(lot, replica) => "copy of {plan.lot_name(lot)} at version {replica.lot.version}"
  }
}
