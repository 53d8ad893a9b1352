import random
import ./audit
import ./helpers { committed_after, verdict_of }
import ./messages { Message }
import ./network { DropPercent }
import ./orders { Refusal, Verdict }

const lots = """
  lot A ivory 10 on s1 s2
  lot B ivory 10 on s2 s3
  lot C ivory 10 on s3 s1

  """

fn run_text(orders: Str, seed: Int, drop: DropPercent = 30) -> Run {
  run(plan.parse(lots + orders), Conditions { seed, drop, repeat: 20 }, (_, _) => {})
}

fn Run.verdicts(self) -> List<Verdict> {
  @outcomes.map(outcome => verdict_of(outcome) else panic("an order that names lots is placed"))
}

fn Run.boxes(self) -> List<List<Int>> { @copies.map(copies => copies.map(lot => lot.boxes)) }

test "orders that are far apart get the same outcomes, whatever is lost" (seed: Int) {
  ended = run_text(
    """
      order first ivory A:4 C:1
      order stale ivory B:1 C:1 confirmed 300000
      order large ivory A:6 B:11 at 100000
      order second ivory A:6 C:2 at 200000
      """,
    seed,
  )
  verdicts = ended.verdicts()
  expect verdicts[0] == committed_after([])
  expect verdicts[1] is :rejected(lot, :outdated(_, 2)) and lot == LotId(2)
  expect verdicts[2] == :rejected(LotId(1), :short(10))
  expect verdicts[3] == committed_after([OrderId(0)])
  expect ended.boxes() == [[0, 0], [10, 10], [7, 7]]
}

test "of three orders that overlap in a ring and go at once, exactly one commits" (seed: Int) {
  ended = run_text(
    """
      order ab ivory A:1 B:1 confirmed 100000
      order bc ivory B:1 C:1 confirmed 100000
      order ca ivory C:1 A:1 confirmed 100000
      """,
    seed,
  )
  expect ended.verdicts().count(verdict => verdict is :committed(_)) == 1
  expect ended.boxes().sorted() == [[9, 9], [9, 9], [10, 10]]
}

test "an order gets through a network that drops nearly everything" {
  expect run_text("order x ivory A:1 B:2", 1, drop: 95).boxes() == [[9, 9], [8, 8], [10, 10]]
}

test "a seed repeats its run" (seed: Int) {
  orders = "order x ivory A:1 B:2\norder y ivory B:2 C:3"
  expect run_text(orders, seed) == run_text(orders, seed)
}

test "servers that are all told to fail at once take turns, and no lot is lost" (seed: Int) {
  failures = "fail s1 at 30\nfail s2 at 30\nfail s3 at 30\nfail s1 at 30"
  ended = run_text("order x ivory A:1 B:2 C:3\n{failures}", seed)
  expect ended.verdicts() == [committed_after([])]
  expect ended.boxes() == [[9, 9], [8, 8], [7, 7]]
  expect ended.failures.size == 4 and ended.failures.count(failure => failure.at == 30) == 1
  expect ended.chains.all(chain => chain.all(server => server.generation > 1))
}

const gap_ms = 1_000_000  // Long enough for an order to finish, whatever is lost.

// Returns a plan's orders and failures, and the verdicts that plain counting gives them. The orders
// are confirmed one at a time, but some read their lots at the very start.
fn plan_with_verdicts(edit rng: random.Rng) -> (Text, List<Verdict>) {
  var text = "", verdicts = List<Verdict>()
  var boxes = [10, 10, 10], takers = List.filled(3, List<OrderId>())
  for id in 0..20 {
    wants = rng.sample([0, 1, 2], rng.between(1, 3)).map(lot => (lot, rng.between(1, 2)))
    shade = if rng.below(10) == 0 { "slate" } else { "ivory" }
    confirmed = (id + 1) * gap_ms
    reads_early = rng.below(5) == 0
    words = wants.map(((lot, count)) => "{["A", "B", "C"][lot]}:{count}").join(" ")
    text.add(
      "order o{id} {shade} {words} at {if reads_early { 0 } else { confirmed }} confirmed {confirmed}\n"
    )
    text.add("fail s{rng.between(1, 3)} at {confirmed + rng.below(300)}\n")

    var rejection: Verdict? = none, after = List<OrderId>()
    for (lot, count) in wants.sorted() {
      reason: Refusal? = if shade != "ivory" {
        :wrong_shade
      } else if reads_early and not takers[lot].is_empty() {
        :outdated(0, takers[lot].size)
      } else if count > boxes[lot] {
        :short(boxes[lot])
      } else {
        none
      }

      if rejection is none and reason is some(first) { rejection = :rejected(LotId(lot), first) }
      if takers[lot].last() is some(taker) { after.push_unique(taker) }
    }

    verdicts.push(rejection else committed_after(after))
    if rejection is not none { continue }
    for (lot, count) in wants {
      boxes[lot] -= count
      takers[lot].push(OrderId(id))
    }
  }

  (text, verdicts)
}

test "orders that go one at a time get the verdicts of plain counting, as servers fail" (
  seed: Int,
) {
  var rng = random.new(seed)
  (orders, verdicts) = plan_with_verdicts(edit rng)
  expect run_text(orders, seed).verdicts() == verdicts
}

test "each message that the network carries arrives, and so does each repeat" (seed: Int) {
  var arrived = 0, dropped = 0
  parsed = plan.parse(lots + "order x ivory A:1 B:2 C:3\nfail s2 at 100")
  traffic = run(parsed, Conditions { seed, drop: 30, repeat: 50 }, (_, event) => {
    if event is :delivered(_) | :undeliverable(_) { arrived += 1 }
    if event is :dropped(_) { dropped += 1 }
  }).traffic

  expect dropped == traffic.dropped and arrived == traffic.sent - dropped + traffic.repeated
}

test "with nothing lost, a new try reads each lot once, whenever it starts" {
  orders = "order x ivory A:1\norder y ivory A:1 B:1 confirmed {each(130..230)} tries 2"
  var reads = 0
  _ = run(plan.parse(lots + orders), Conditions { seed: 1, drop: 0, repeat: 0 }, (_, event) => {
    if event is :delivered(envelope) and envelope.message is :read(_, 2) { reads += 1 }
  })

  expect reads == 2
}

test "20 orders that name the same lots, with 20 tries each, all commit" (seed: Int) {
  var text = "lot D ivory 20 on s1 s4\nlot E ivory 40 on s4 s2 s3\n", rng = random.new(seed)
  for id in 0..20 {
    text.add("order o{id} ivory D:1 E:2 tries 20\n")
    text.add("fail s{rng.between(1, 4)} at {rng.below(10_000)}\n")
  }

  ended = run_text(text, seed, drop: rng.between(0, 50))
  expect ended.verdicts().all(verdict => verdict is :committed(_))
  expect ended.boxes()[3..] == [[0, 0], [0, 0, 0]]
}

// Twelve orders of both forms, which race for the lots as the servers fail.
fn crowded_plan(edit rng: random.Rng) -> Plan {
  var text: Text = lots
  for id in 0..12 {
    wants = rng.sample(["A", "B", "C"], rng.between(1, 3)).map(lot => "{lot}:{rng.between(1, 3)}")
    demand = if rng.below(3) == 0 { "{rng.between(1, 15)}" } else { wants.join(" ") }
    shade = if rng.below(10) == 0 { "slate" } else { "ivory" }
    at = rng.below(500)
    times = "at {at} confirmed {at + rng.below(500)}"
    text.add("order o{id} {shade} {demand} {times} tries {rng.between(1, 5)}\n")
  }

  plan.parse(text + "fail s1 at {rng.below(1000)}\nfail s2 at {rng.below(2000)}")
}

data History { ended: Run, events: List<(Int, Event)> }

fn history_of(planned: Plan, seed: Int) -> History {
  var events = List<(Int, Event)>()
  conditions = Conditions { seed, drop: seed.floor_mod(4) * 10, repeat: 20 }
  ended = run(planned, conditions, (time, event) => events.push((time, event)))
  History { ended, events }
}

// The time at which the order's clerk first got such a message.
fn History.first_heard(self, id: Int, is_wanted: fn(Message) -> Bool) -> Int? {
  for (time, event) in @events {
    if event is :delivered(envelope)
        and envelope.to == :clerk(OrderId(id))
        and is_wanted(envelope.message) {
      return time
    }
  }

  none
}

// The time by which the order was confirmed, and its clerk had read every lot for that try.
fn History.ready_at(self, planned: Plan, id: Int, number: TryNumber) -> Int {
  order = planned.orders[id]
  var ready: Int = order.confirmed
  for index in 0..order.request.lot_count() {
    read_at = @first_heard(id, message => {
      message is :reading(reading, of_try)
        and of_try == number
        and reading.lot == order.request.lot(index)
    })

    ready = max(ready, read_at else panic("a lot wasn't read"))
  }

  ready
}

// When an order that isn't late got its answer.
fn History.answered_at(self, planned: Plan, id: Int) -> Int {
  match @ended.outcomes[id] {
    :decided(order, _) => @first_heard(id, message => {
      message is :answer(number, _) and number == order.try_number
    }) else panic("no answer came")
    :unplaced(number, _) => @ready_at(planned, id, number)
    :late(_) => panic("the order is late")
  }
}

test "an until that's just after each order's answer changes no event and no outcome" (seed: Int) {
  var rng = random.new(seed)
  unlimited = crowded_plan(edit rng)
  before = history_of(unlimited, seed)
  var limited = copy unlimited
  for id, edit order in limited.orders { order.until = before.answered_at(unlimited, id) + 1 }

  expect history_of(limited, seed) == before
}

test "a verdict that comes just at its until is late, unless it's a commit" (seed: Int) {
  var rng = random.new(seed)
  unlimited = crowded_plan(edit rng)
  before = history_of(unlimited, seed)
  var limited = copy unlimited
  for id, edit order in limited.orders {
    if before.ended.outcomes[id] is :decided(_, _) {
      order.until = before.answered_at(unlimited, id)
    }
  }

  after = history_of(limited, seed).ended
  expect after.copies == before.ended.copies
  for id, outcome in before.ended.outcomes {
    expected: Outcome = if outcome is :decided(order, :rejected(_, _)) {
      :late(order.try_number)
    } else {
      outcome
    }

    expect after.outcomes[id] == expected
  }
}

test "whenever the time runs out, no try is placed from then on, and only a commit isn't late" (
  seed: Int,
) {
  var rng = random.new(seed)
  var planned = crowded_plan(edit rng)
  for edit order in planned.orders { order.until = order.opens + rng.between(1, 1500) }

  history = history_of(planned, seed)
  var given_up = Set<Int>()
  for (time, event) in history.events {
    if event is :gave_up(id, _, _) {
      expect time == planned.orders[Int(id)].until
      given_up.add(Int(id))
    }

    (:delivered(envelope) | :dropped(envelope) | :undeliverable(envelope)) = event else continue
    :clerk(id) = envelope.from else continue
    until = planned.orders[Int(id)].until else panic("every order has an until")
    if envelope.message is :prepare(ticket) {
      expect history.ready_at(planned, Int(id), ticket.order.try_number) < until
    }

    // Only a dropped message is seen at the moment when it's sent.
    if envelope.message is :read(_, _) and event is :dropped(_) { expect time < until }
  }

  for id, outcome in history.ended.outcomes {
    until = planned.orders[id].until else panic("every order has an until")
    did_commit =
      history.first_heard(id, message => message is :answer(_, :committed(_))) is not none
    expect (outcome is :late(_)) == (given_up.has(id) and not did_commit)
    if outcome is not :late(_) {
      expect given_up.has(id) == (history.answered_at(planned, id) >= until)
    }
  }

  _ = audit.one_at_a_time(
    planned.lots.map(lot => lot.opening),
    history.ended.outcomes,
    history.ended.copies,
  )
}
