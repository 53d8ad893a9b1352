// Runs small, crowded clusters under schedules that are far worse than the simulator's. Any message
// that was ever sent may arrive at any time or never, and failures and timers come at any step.
import random
import ./audit
import ./clerk { Outcome }
import ./cluster { Cluster, Reaction }
import ./messages { Address, Envelope }
import ./orders {
  Demand, LotId, Order, OrderId, Refusal, Request, Ticket, TryId, TryNumber, Verdict, Version, Want,
}
import ./replica { Replica }
import ./roster { Chain, ServerId }
import ./stock { Lot }

const seat_count = 4
const step_count = 400
const try_limits: List<TryNumber> = [1, 1, 2, 3, 1_000_000]

table Move        | most_weight: F64 | rarity: Int {
  deliver         | 10.0             | 0
  deliver_old     | 4.0              | 2
  lose            | 4.0              | 1
  resend          | 6.0              | 1
  next_order      | 1.0              | 1
  fail_or_replace | 4.0              | 1
  ambush          | 1.0              | 3
  give_up         | 1.0              | 4
}

type World {
  rng: random.Rng,
  opening: List<Lot>,
  first_chains: List<Chain>,
  lineages: List<Chain>,  // All the servers that each lot has ever had, in the order they joined.
  cluster: Cluster,
  seats: List<ServerId>,
  down: Set<ServerId> = Set(),
  requests: List<Request> = [],
  confirmed: Int = 0,
  in_flight: List<Envelope> = [],
  ever_sent: List<Envelope> = [],
  placed: Map<TryId, Order> = Map(),
  // What each clerk was told before it tried again.
  outdated_by: Map<TryId, (LotId, Version)> = Map(),
  did_commit: Map<TryId, Bool> = Map(),  // What any message has said of each try.
  out_of_time: Set<OrderId> = Set(),     // The orders that had no answer when their time ran out.
  was_hold_overtaken: Bool = false,
  was_old_try_heard: Bool = false,
  commits_known: List<List<OrderId>> = [],  // Those that had been answered when each order opened.
}

fn random_shade(edit rng: random.Rng) -> Str {
  if rng.below(20) == 0 { "slate" } else { "ivory" }
}

fn World.new(take rng: random.Rng) -> World {
  seats = List.filled_by(seat_count, seat => ServerId.first(seat))
  opening =
    List.filled_by(rng.between(1, 3), _ => Lot.new(random_shade(edit rng), rng.between(0, 60)))
  chains: List<Chain> = opening.map(_ => rng.sample(seats, rng.between(1, 3)))
  World {
    rng,
    opening,
    first_chains: chains,
    lineages: chains,
    cluster: Cluster.new(opening, chains),
    seats,
  }
}

fn World.random_request(edit self) -> Request {
  lots = @rng.sample(List.filled_by(@opening.size, lot => lot), @rng.between(1, @opening.size))
  shade = random_shade(edit @rng)
  tries = try_limits[@rng.below(try_limits.size)]
  if @rng.below(4) == 0 {
    demand: Demand = :by_shade(@rng.between(1, 50), Frozen.of(@lots_in(shade)))
    return Request { shade, demand, tries }
  }

  wants = lots.sorted().map(lot => Want { lot: LotId(lot), boxes: @rng.between(1, 8) })
  Request { shade, demand: :named(wants), tries }
}

fn World.lots_in(self, shade: Str) -> List<LotId> {
  List.filled_by(@opening.size, lot => LotId(lot)).filter(lot => @opening[Int(lot)].shade == shade)
}

fn order_of(outcome: Outcome) -> Order {
  :decided(order, _) = outcome else panic("the order wasn't placed")
  order
}

fn World.nodes(self) -> List<Address> {
  @seats.map(id => Address.server(id))
    + List.filled_by(@requests.size, id => Address.clerk(OrderId(id)))
    + [Address.keeper]
}

fn World.send(edit self, envelopes: [Envelope]) {
  for envelope in envelopes {
    match envelope.message {
      :read(lot, _) => {
        :clerk(order) = envelope.from else panic("a read is from a clerk")
        expect not @out_of_time.has(order)

        request = @requests[Int(order)]
        expect match request.demand {
          :named(wants) => wants.any(want => want.lot == lot)
          :by_shade(_, _) => @opening[Int(lot)].shade == request.shade
        }

        expect @rank(envelope.to, lot) is not none
      }
      :prepare(ticket) => {
        if envelope.from is :clerk(_) { @expect_fair_try(ticket) }
        @expect_step_out(envelope, ticket)
      }
      :settle(lot, try_id, verdict) => {
        @expect_step_back(envelope, try_id, lot)
        @expect_one_fate(try_id, verdict)
      }
      :answer(number, verdict) => {
        :clerk(order) = envelope.to else panic("an answer is for a clerk")
        try_id = TryId { order, number }
        expect @rank(envelope.from, @lots_of(try_id)[0]) is not none
        @expect_one_fate(try_id, verdict)
        if verdict is :committed(_) {
          @expect_applied_everywhere(try_id)
        } else {
          @expect_released_everywhere(try_id)
        }
      }
      else => {}
    }
  }

  @in_flight.extend(envelopes)
  @ever_sent.extend(envelopes)
}

// A try is for just what was asked, and never changes. It follows only an outdated one, and isn't
// based on a version from before the one that outdated that. It's first sent in time.
fn World.expect_fair_try(edit self, ticket: Ticket) {
  order = ticket.order.value
  expect @placed.has(ticket.try_id()) or not @out_of_time.has(order.id)
  expect @placed.get_or_insert(ticket.try_id(), order) == order

  request = @requests[Int(order.id)]
  expect order.shade == request.shade and order.try_number <= request.tries
  expect match request.demand {
    :named(wants) => order.lines.map(line => Want { lot: line.lot, boxes: line.boxes }) == wants
    :by_shade(boxes, _) => order.lines.sum(line => line.boxes) == boxes
  }

  if order.try_number == 1 { return }
  (lot, found) = @outdated_by[TryId { order: order.id, number: order.try_number - 1 }]
  expect order.lines.all(line => line.lot != lot or line.version >= found)
}

// The one fixed order is by lot, and then by rank. This works it out without any node's roster.
fn World.lots_of(self, try_id: TryId) -> List<LotId> {
  @placed[try_id].lines.map(line => line.lot).sorted()
}

fn World.rank(self, node: Address, lot: LotId) -> Int? {
  :server(id) = node else return none
  @lineages[Int(lot)].find(id)
}

// An order goes only forward, to a server that holds its lot, and skips no replica on its way.
fn World.expect_step_out(self, envelope: Envelope, ticket: Ticket) {
  order = ticket.order.id
  lots = @lots_of(ticket.try_id())
  lot = lots[ticket.step]
  expect ticket.line().lot == lot

  rank = @rank(envelope.to, lot) else panic("an order went to a server that doesn't hold its lot")
  is_from_ahead = @rank(envelope.from, lot) is some(sender) and sender < rank
  expect is_from_ahead
    or if lots.get(ticket.step - 1) is some(earlier) {
      @rank(envelope.from, earlier) is not none
    } else {
      envelope.from == :clerk(order)
    }

  for earlier in lots[..ticket.step] {
    @expect_visited(ticket.try_id(), earlier, @lineages[Int(earlier)])
  }

  @expect_visited(ticket.try_id(), lot, @lineages[Int(lot)][..rank])
}

fn World.expect_visited(self, try_id: TryId, lot: LotId, servers: [ServerId]) {
  for id in servers {
    replica = @cluster.replica(id, lot) else continue
    expect replica.is_held_for(try_id) or replica.verdicts.get(try_id) is not none
  }
}

// A verdict goes only backward, to a server that holds one of the order's lots.
fn World.expect_step_back(self, envelope: Envelope, try_id: TryId, lot: LotId) {
  lots = @lots_of(try_id)
  step = lots.find(lot) else panic("a verdict went to a lot that isn't the order's")
  rank = @rank(envelope.to, lot) else panic("a verdict went to a server that doesn't hold its lot")
  expect (@rank(envelope.from, lot) is some(sender) and sender > rank)
    or (lots.get(step + 1) is some(later) and @rank(envelope.from, later) is not none)
}

// Nobody ever says that a try committed, if anyone has said that it was rejected, or if any
// replica of its lots could still give those boxes to another.
fn World.expect_one_fate(edit self, try_id: TryId, verdict: Verdict) {
  is_commit = verdict is :committed(_)
  expect @did_commit.get_or_insert(try_id, is_commit) == is_commit
  if not is_commit { return }

  // No other try of the order has committed.
  expect not @did_commit.any(
    (other, did) => did and other.order == try_id.order and other != try_id
  )
  @for_each_replica(try_id, replica => {
    expect replica.is_held_for(try_id) or replica.verdicts.get(try_id) == verdict
  })
}

// A commit skips no replica on its way back, so all of them have it before the customer is told.
fn World.expect_applied_everywhere(self, try_id: TryId) {
  @for_each_replica(try_id, replica => {
    expect replica.verdicts.get(try_id) is some(:committed(_))
  })
}

fn World.expect_released_everywhere(self, try_id: TryId) {
  @for_each_replica(try_id, replica => { expect not replica.is_held_for(try_id) })
}

// Visits every finished copy of the try's lots that's on a running server.
fn World.for_each_replica(self, try_id: TryId, visit: fn(Replica)) {
  for lot in @lots_of(try_id) {
    for id in @lineages[Int(lot)] {
      if @cluster.replica(id, lot) is some(replica) { visit(replica) }
    }
  }
}

fn World.make(edit self, move: Move) {
  match move {
    :deliver | :lose => if not @in_flight.is_empty() {
      envelope = @in_flight.swap_remove(@rng.below(@in_flight.size))
      if move == :deliver { @deliver(envelope) }
    }
    :deliver_old => if @rng.choice(@ever_sent) is some(envelope) { @deliver(envelope) }
    :resend => if @rng.choice(@nodes()) is some(node) { @send(@cluster.send_pending(node)) }
    :next_order => if @confirmed < @requests.size and @rng.below(3) > 0 {
      @confirm()
    } else {
      @open()
    }
    :fail_or_replace => {
      id = @seats[@rng.below(seat_count)]
      if @down.has(id) {
        @replace(id)
      } else if @cluster.can_spare(id) {
        @cluster.crash(id)
        @down.add(id)
      }
    }
    :ambush => @ambush()
    :give_up => @give_up()
  }
}

// The time runs out for any order, but for one on a later try if there is one, since those are
// rare.
fn World.give_up(edit self) {
  opened = List.filled_by(@requests.size, id => OrderId(id))
  on_later_try = opened.filter(id => @cluster.try_number(id) > 1 and @cluster.outcome(id) is none)
  id = @rng.choice(if on_later_try.is_empty() { opened } else { on_later_try }) else return
  if @cluster.outcome(id) is none { @out_of_time.add(id) }
  @cluster.give_up(id)
}

fn World.deliver(edit self, envelope: Envelope) {
  if @overtakes_a_hold(envelope) { @was_hold_overtaken = true }
  Reaction { replies, started_new_try } = @cluster.deliver(envelope)
  expect started_new_try == (envelope.message is :answer(_, _) and not replies.is_empty())

  if envelope.to is :clerk(order) and envelope.message is :answer(number, verdict) {
    try_id = TryId { order, number }
    if @outdated_by.has(try_id) and @cluster.outcome(order) is none { @was_old_try_heard = true }
    if started_new_try {
      :rejected(lot, :outdated(_, found)) = verdict else panic("a final verdict led to a new try")
      expect @outdated_by.put(try_id, (lot, found)) is none
    }
  }

  @send(replies)
}

// Whether a commit has reached a replica while one behind it still waits for the verdict.
fn World.overtakes_a_hold(self, envelope: Envelope) -> Bool {
  :settle(lot, try_id, :committed(_)) = envelope.message else return false
  holders = @lineages[Int(lot)].filter(id => @cluster.replica(id, lot)?.is_held_for(try_id) == true)
  holders.size > 1 and holders[..holders.size - 1].any(id => envelope.to == :server(id))
}

// Lets the orders run to their ends, but replaces servers under commits that are in flight. Single
// steps hardly ever finish a replacement within one hop.
fn World.ambush(edit self) {
  for node in @nodes() { @send(@cluster.send_pending(node)) }
  while @in_flight.pop() is some(envelope) {
    if envelope.message is :settle(lot, _, :committed(_)) and @rng.below(2) == 0 {
      @swap_server_of(lot)
    }

    @deliver(envelope)
  }
}

// The replacement gets its copies, but no order moves meanwhile.
fn World.swap_server_of(edit self, lot: LotId) {
  id = @rng.choice(@cluster.chains()[Int(lot)]) else panic("a chain isn't empty")
  if not @cluster.can_spare(id) { return }

  held_up = replace(edit @in_flight, [])
  @cluster.crash(id)
  @replace(id)
  for _round in 0..2 {
    while @in_flight.pop() is some(envelope) {
      if envelope.message is not :prepare(_) { @deliver(envelope) }
    }

    @send(@cluster.send_pending(:server(id.replacement())))
  }

  @in_flight = held_up
}

fn World.open(edit self) {
  request = @random_request()
  earlier = List.filled_by(@requests.size, id => OrderId(id))
  @commits_known.push(
    earlier.filter(id => @cluster.outcome(id) is some(:decided(_, :committed(_))))
  )
  @requests.push(request)
  @send(@cluster.open(OrderId(@requests.size - 1), request))
}

fn World.confirm(edit self) {
  @send(@cluster.confirm(OrderId(@confirmed)))
  @confirmed += 1
}

fn World.replace(edit self, id: ServerId) {
  _ = @down.swap_remove(id)
  @seats[id.seat] = id.replacement()
  for edit lineage in @lineages {
    if lineage.has(id) { lineage.push(id.replacement()) }
  }

  @send(@cluster.replace(id))
}

// Once nothing more goes wrong, every node has to fall quiet.
fn World.calm_down(edit self) {
  for id in @down.keys() { @replace(id) }
  while @confirmed < @requests.size { @confirm() }
  for _round in 0..20 {
    while not @in_flight.is_empty() { @make(:deliver) }
    for node in @nodes() { @send(@cluster.send_pending(node)) }
    if @in_flight.is_empty() { return }
  }

  panic("the nodes are stuck")
}

// Replays the sequence on plain numbers. Returns the boxes that each lot had at each version.
fn World.histories(self, outcomes: [Outcome], sequence: [OrderId]) -> List<List<Int>> {
  var histories = @opening.map(lot => List.filled(1, lot.boxes))
  for id in sequence {
    request = @requests[Int(id)]
    for line in order_of(outcomes[Int(id)]).lines {
      expect request.shade == @opening[Int(line.lot)].shade
      edit history = histories[Int(line.lot)]
      version = history.size - 1
      expect line.version == version
      expect history[version] >= line.boxes
      history.push(history[version] - line.boxes)
    }
  }

  histories
}

// An order's constraints name just the last order before it on each of its lots.
fn expect_exact_constraints(outcomes: [Outcome], sequence: [OrderId]) {
  var last_takers = Map<LotId, OrderId>()
  for id in sequence {
    outcome = outcomes[Int(id)]
    expected = Set.of(order_of(outcome).lines.filter_map(line => last_takers.get(line.lot)))
    expect outcome is :decided(_, :committed(after))
      and after.list().sorted() == expected.keys().sorted()
    for line in order_of(outcome).lines { last_takers[line.lot] = id }
  }
}

// An order's reads include every commit that was answered before it opened.
fn World.expect_fresh_reads(self, outcomes: [Outcome]) {
  for id, outcome in outcomes {
    :decided(order, _) = outcome else continue
    known = @commits_known[id].flat_map(earlier => order_of(outcomes[Int(earlier)]).lines)
    for line in order.lines {
      expect known.all(taken => taken.lot != line.lot or taken.version < line.version)
    }
  }
}

// An order ends on the try that the servers last decided, or on the next if that wasn't placed.
fn World.expect_tries_add_up(self, outcomes: [Outcome]) {
  for id, outcome in outcomes {
    request = @requests[id]
    earlier_tries = @outdated_by.count((try_id, _) => try_id.order == OrderId(id))
    expect @did_commit.count((try_id, did) => did and try_id.order == OrderId(id))
      == if outcome is :decided(_, :committed(_)) { 1 } else { 0 }

    match outcome {
      :unplaced(number, _) | :late(number) => expect number == earlier_tries + 1
      :decided(order, verdict) => {
        expect order.try_number == earlier_tries + 1
        expect order == @placed[TryId { order: OrderId(id), number: order.try_number }]
        if verdict is :rejected(_, :outdated(_, _)) { expect order.try_number == request.tries }
      }
    }

    // An order that names its lots never loses to the same rival twice.
    :named(wants) = request.demand else continue
    rivals = outcomes.count(other => {
      other is :decided(rival, :committed(_))
        and rival.id != OrderId(id)
        and rival.lines.any(line => wants.any(want => want.lot == line.lot))
    })

    is_outdated = outcome is :decided(_, :rejected(_, :outdated(_, _)))
    expect earlier_tries + (if is_outdated { 1 } else { 0 }) <= rivals
  }
}

// An order is late exactly when its time ran out and it didn't commit. None of its tries is then
// left undecided.
fn World.expect_true_lateness(self, outcomes: [Outcome]) {
  for id, outcome in outcomes {
    expect (outcome is :late(_)) == (@out_of_time.has(OrderId(id)) and outcome.commit() is none)
  }

  for try_id, _ in @placed {
    if outcomes[Int(try_id.order)] is :late(_) { expect @did_commit.get(try_id) == false }
  }
}

// A shade is short only if its lots are, and its sum is of counts that they've had.
fn World.expect_true_shortages(self, outcomes: [Outcome], histories: [List<Int>]) {
  for id, outcome in outcomes {
    request = @requests[id]
    :by_shade(boxes, _) = request.demand else continue
    expect outcome is not :decided(_, :rejected(_, :short(_) | :wrong_shade))

    :unplaced(_, has) = outcome else continue
    var sums: List<Int> = [0]
    for lot in @lots_in(request.shade) {
      sums = sums.flat_map(sum => histories[Int(lot)].map(count => sum + count))
    }

    expect sums.has(has) and has < boxes
  }
}

fn World.expect_rules_held(self) {
  outcomes = List.filled_by(@requests.size, id => {
    copy (@cluster.outcome(OrderId(id)) else panic("an order has no answer"))
  })

  copies = List.filled_by(@opening.size, lot => @cluster.copies(LotId(lot)))
  sequence = audit.one_at_a_time(@opening, outcomes, copies).map(order => order.id)
  committed = outcomes.filter(outcome => outcome is :decided(_, :committed(_)))
  expect sequence.sorted() == committed.map(outcome => order_of(outcome).id)

  expect_exact_constraints(outcomes, sequence)
  @expect_fresh_reads(outcomes)
  @expect_tries_add_up(outcomes)
  @expect_true_lateness(outcomes)
  for lot, lineage in @lineages {
    expect @cluster.chains()[lot] == lineage.filter(id => @seats.has(id))
  }

  histories = @histories(outcomes, sequence)
  @expect_true_shortages(outcomes, histories)
  for lot, history in histories {
    expect copies[lot].map(held => held.boxes)
      == List.filled(@first_chains[lot].size, history[history.size - 1])
  }

  for outcome in outcomes {
    :decided(_, :rejected(lot, reason)) = outcome else continue
    line =
      order_of(outcome).lines.first_where(each => each.lot == lot) else panic("not the order's lot")
    history = histories[Int(lot)]
    expect match reason {
      :outdated(read, current) => line.version == read < current < history.size
      :short(has) => history[line.version] == has < line.boxes
      :wrong_shade => @requests[Int(order_of(outcome).id)].shade != @opening[Int(lot)].shade
    }
  }
}

// Each world has its own mix of moves, so that some are stormy and others nearly calm.
fn run_world(take rng: random.Rng) -> World {
  weights = Move.all.map(move => move.most_weight * rng.float().powi(move.rarity))
  var world = World.new(rng)
  for _ in 0..step_count {
    move = world.rng.weighted(weights) else panic("the weights are positive")
    world.make(Move.all[move])
  }

  world.calm_down()
  world.expect_rules_held()
  world
}

// What the worlds have to reach, or the rules could hold in them for lack of anything to break.
type Sighting =
  | commit_after_two_orders
  | outdated_past_first_lot
  | short_past_first_lot
  | wrong_shade_past_first_lot
  | copy_with_a_hold
  | commit_overtakes_a_hold
  | lot_outlives_first_servers
  | commit_on_third_try
  | old_answer_during_new_try
  | new_try_chooses_other_lots
  | shade_short_on_later_try
  | late_while_reading_again
  | late_after_a_rejection
  | commit_after_time_ran_out

fn World.has_seen(self, sighting: Sighting) -> Bool {
  match sighting {
    :commit_after_two_orders => @ever_sent.any(
      sent => sent.message is :answer(_, :committed(after)) and after.list().size >= 2
    )
    :outdated_past_first_lot => @refusals_past_first_lot().any(reason => reason is :outdated(_, _))
    :short_past_first_lot => @refusals_past_first_lot().any(reason => reason is :short(_))
    :wrong_shade_past_first_lot => @refusals_past_first_lot().has(:wrong_shade)
    :copy_with_a_hold =>
      @ever_sent.any(sent => sent.message is :state(_, given) and given.held is not none)
    :commit_overtakes_a_hold => @was_hold_overtaken
    :lot_outlives_first_servers => @first_chains.any(chain => not chain.any(id => @seats.has(id)))
    :commit_on_third_try => @did_commit.any((try_id, did) => did and try_id.number == 3)
    :old_answer_during_new_try => @was_old_try_heard
    :new_try_chooses_other_lots =>
      @placed.any((try_id, _) => { @lots_of(try_id) != @lots_of(TryId { ..try_id, number: 1 }) })
    :shade_short_on_later_try =>
      @outdated_by.any((try_id, _) => @cluster.outcome(try_id.order) is some(:unplaced(_, _)))
    :late_while_reading_again =>
      @last_tries_of_late().any(try_id => try_id.number > 1 and not @placed.has(try_id))
    :late_after_a_rejection => @last_tries_of_late().any(try_id => @placed.has(try_id))
    :commit_after_time_ran_out => @out_of_time.any(id => @cluster.outcome(id) is not some(:late(_)))
  }
}

fn World.last_tries_of_late(self) -> List<TryId> {
  @out_of_time.filter_map(order => {
    some(:late(number)) = @cluster.outcome(order) else return none
    TryId { order, number }
  })
}

// The reasons of the rejections that had to release an earlier lot.
fn World.refusals_past_first_lot(self) -> List<Refusal> {
  @ever_sent.filter_map(sent => {
    :settle(released, _, :rejected(lot, reason)) = sent.message else return none
    if released != lot { reason } else { none }
  })
}

test "the rules hold in 16,000 fixed worlds, which reach the hard cases" {
  set_time_limit(300s)
  var counts = Map<Sighting, Int>()
  for seed in 0..16_000 {
    world = run_world(random.new(seed))
    for sighting in Sighting.all {
      if world.has_seen(sighting) { counts.increment(sighting) }
    }
  }

  expect Sighting.all.filter(sighting => (counts.get(sighting) else 0) < 100) == []
}

test "the rules hold in any world" (seed: Int) {
  for index in 0..5 { _ = run_world(random.stream(seed, index)) }
}
