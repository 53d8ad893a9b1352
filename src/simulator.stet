// Runs a plan on a cluster, with a simulated clock and network, until no node has anything to send.
import ./clerk { Outcome }
import ./cluster { Cluster }
import ./messages { Address, Envelope }
import ./network { Conditions, Network, Traffic }
import ./orders { LotId, OrderId, TryNumber }
import ./plan { Plan }
import ./roster { Chain, ServerId }
import ./stock { Lot }

const resend_ms = 200       // How long a node waits for a reply.
const put_off_ms = 200      // How long an overdue failure waits for its next chance.
const replacement_ms = 300  // How long it takes to notice a failure and start a new server.

pub data Failure { server: ServerId, at: Int, replaced_at: Int }

// How a run ended. `outcomes` follows the plan's orders, and `chains` and `copies` its lots.
pub data Run {
  outcomes: List<Outcome>,
  chains: List<Chain>,
  copies: List<List<Lot>>,
  failures: List<Failure>,
  traffic: Traffic,
}

pub type Event =
  | delivered(Envelope)
  | dropped(Envelope)
  | undeliverable(Envelope)  // It arrived at a server that has failed.
  | failed(ServerId)
  | replaced(ServerId)
  | gave_up(OrderId, TryNumber, awaits_verdict: Bool)

// `watch` is told of each event, and its time in milliseconds.
pub fn run(plan: Plan, conditions: Conditions, watch: fn(Int, Event)) -> Run {
  cluster = Cluster.new(plan.lots.map(lot => lot.opening), plan.lots.map(lot => lot.chain))
  seats = List.filled_by(plan.servers.size, seat => ServerId.first(seat))
  var simulator = Simulator { cluster, network: Network.new(conditions), seats }

  // These are added first, so that the time runs out before anything else in its millisecond.
  for index, order in plan.orders {
    if order.until is some(time) { simulator.agenda.add(time, :give_up(OrderId(index))) }
  }

  for failure in plan.failures { simulator.agenda.add(failure.at, :crash(failure.seat)) }
  for index, order in plan.orders {
    simulator.agenda.add(order.opens, :open(OrderId(index)))
    simulator.agenda.add(order.confirmed, :confirm(OrderId(index)))
  }

  while simulator.agenda.next() is some(task) {
    for envelope in simulator.perform(task, plan, watch) { simulator.send(envelope, watch) }
  }

  simulator.finish(plan)
}

type Task =
  | open(OrderId)
  | confirm(OrderId)
  | give_up(OrderId)
  | deliver(Envelope)
  | resend(Address)
  | crash(seat: Size)
  | overdue_crash(seat: Size)
  | replace(ServerId)

type Simulator {
  cluster: Cluster,
  network: Network,
  seats: List<ServerId>,  // The latest server in each seat.
  failures: List<Failure> = [],
  overdue: Map<Size, Int> = Map(),  // How many failures have been put off, in each seat.
  agenda: Agenda = Agenda {},
  timers: Map<Address, Int> = Map(),  // When each node is next due to resend.
}

// Returns the messages that the task made a node send.
fn Simulator.perform(edit self, task: Task, plan: Plan, watch: fn(Int, Event)) -> List<Envelope> {
  match task {
    :open(id) => @cluster.open(id, plan.orders[Int(id)].request)
    :confirm(id) => @cluster.confirm(id)
    :give_up(id) => {
      if @cluster.outcome(id) is not none { return [] }
      @cluster.give_up(id)
      watch(@agenda.now, :gave_up(id, @cluster.try_number(id), @cluster.outcome(id) is none))
      []
    }
    :deliver(envelope) => @deliver(envelope, watch)
    :resend(node) => {
      if @timers.get(node) != @agenda.now { return [] }  // This timer was stopped.
      @stop_timer(node)
      @cluster.send_pending(node)
    }
    :crash(seat) => {
      @overdue.increment(seat)
      if @overdue[seat] == 1 { @crash_or_put_off(seat, watch) }
      []
    }
    :overdue_crash(seat) => {
      @crash_or_put_off(seat, watch)
      []
    }
    :replace(failed) => {
      watch(@agenda.now, :replaced(failed))
      @seats[failed.seat] = failed.replacement()
      @cluster.replace(failed)
    }
  }
}

// Nearly every task is one of these, and a call would add about 1% to a run.
inline fn Simulator.deliver(
  edit self,
  envelope: Envelope,
  watch: fn(Int, Event),
) -> List<Envelope> {
  is_down = envelope.to is :server(id) and not @cluster.is_running(id)
  watch(@agenda.now, if is_down { :undeliverable(envelope) } else { :delivered(envelope) })
  reaction = @cluster.deliver(envelope)

  // The old try's timer would resend the new one's reads too soon.
  if reaction.started_new_try { @stop_timer(envelope.to) }
  reaction.replies
}

// A failure is put off while its seat is empty, or while it would destroy a lot's last copy. A seat
// has one `:overdue_crash` on the agenda, however many of its failures are overdue.
fn Simulator.crash_or_put_off(edit self, seat: Size, watch: fn(Int, Event)) {
  server = @seats[seat]
  if @cluster.can_spare(server) {
    watch(@agenda.now, :failed(server))
    @cluster.crash(server)
    @agenda.add(replacement_ms, :replace(server))
    @failures.push(Failure { server, at: @agenda.now, replaced_at: @agenda.now + replacement_ms })
    @overdue[seat] -= 1
  }

  if @overdue[seat] > 0 { @agenda.add(put_off_ms, :overdue_crash(seat)) }
}

// Any message may be lost, so sending one starts its sender's timer.
fn Simulator.send(edit self, envelope: Envelope, watch: fn(Int, Event)) {
  delays = @network.carry()
  if delays.is_empty() { watch(@agenda.now, :dropped(envelope)) }
  for delay in delays { @agenda.add(delay, :deliver(envelope.duplicate())) }
  @start_timer(envelope.from)
}

fn Simulator.start_timer(edit self, node: Address) {
  if @timers.has(node) { return }
  @timers[node] = @agenda.now + resend_ms
  @agenda.add(resend_ms, :resend(node))
}

// The timer's task stays on the agenda, and does nothing when it's due.
fn Simulator.stop_timer(edit self, node: Address) { _ = @timers.swap_remove(node) }

fn Simulator.finish(self, plan: Plan) -> Run {
  outcomes = List.filled_by(plan.orders.size, index => {
    copy (@cluster.outcome(OrderId(index)) else panic("a clerk resends until it has an answer"))
  })

  copies = List.filled_by(plan.lots.size, index => @cluster.copies(LotId(index)))
  Run {
    outcomes,
    chains: @cluster.chains(),
    copies,
    failures: @failures,
    traffic: @network.traffic,
  }
}

// Tasks in order of time. Those that are due together run in the order that they were added.
type Agenda { now: Int = 0, added: Int = 0, entries: Heap<Entry> = Heap() }

// The task is boxed because the heap moves each entry many times.
type Entry { due: Int, number: Int, task: Box<Task> }

fn is_earlier(a: Entry, b: Entry) -> Bool { (a.due, a.number) < (b.due, b.number) }

fn Agenda.add(edit self, delay: Int, take task: Task) {
  @entries.push(Entry { due: @now + delay, number: @added, task: Box.of(task) }, is_earlier)
  @added += 1
}

fn Agenda.next(edit self) -> Task? {
  entry = try @entries.pop(is_earlier)
  @now = entry.due
  take entry.task.value
}
