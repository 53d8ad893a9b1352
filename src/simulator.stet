// Runs a plan on a cluster, with a simulated clock and network, until no node has anything to send.
import ./clerk { Outcome }
import ./cluster { Cluster }
import ./messages { Address, Envelope }
import ./network { Conditions, Network, Traffic }
import ./orders { LotId, OrderId }
import ./plan { Plan }
import ./stock { Lot }

const retry_ms = 200

// How a run ended. The lists follow the plan's orders and lots.
pub data Run { outcomes: List<Outcome>, copies: List<List<Lot>>, traffic: Traffic }

pub fn run(plan: Plan, conditions: Conditions) -> Run {
  cluster = Cluster.new(plan.lots.map(lot => lot.opening), plan.lots.map(lot => lot.chain))
  var simulator = Simulator { cluster, network: Network.new(conditions) }
  for index, order in plan.orders {
    simulator.agenda.add(order.opens, :open(OrderId(index)))
    simulator.agenda.add(order.confirmed, :confirm(OrderId(index)))
  }

  while simulator.agenda.next() is some(task) { simulator.perform(task, plan) }
  simulator.finish(plan)
}

type Task = open(OrderId) | confirm(OrderId) | deliver(Envelope) | retry(Address)

type Simulator {
  cluster: Cluster,
  network: Network,
  agenda: Agenda = Agenda {},
  timers: Set<Address> = Set(),  // The nodes that have a retry on the agenda.
}

fn Simulator.perform(edit self, task: Task, plan: Plan) {
  match task {
    :open(id) => @send(@cluster.open(id, plan.orders[Int(id)].request))
    :confirm(id) => @send(@cluster.confirm(id))
    :deliver(envelope) => @send(@cluster.deliver(envelope))
    :retry(node) => {
      _ = @timers.swap_remove(node)
      @send(@cluster.retry(node))
    }
  }
}

// Any message may be lost, so sending one starts its sender's timer.
fn Simulator.send(edit self, envelopes: [Envelope]) {
  for envelope in envelopes {
    for delay in @network.carry() { @agenda.add(delay, :deliver(envelope)) }
    @start_timer(envelope.from)
  }
}

fn Simulator.start_timer(edit self, node: Address) {
  if @timers.has(node) { return }
  @timers.add(node)
  @agenda.add(retry_ms, :retry(node))
}

fn Simulator.finish(self, plan: Plan) -> Run {
  outcomes = List.filled_by(plan.orders.size, index => {
    copy (@cluster.outcome(OrderId(index)) else panic("a clerk retries until it has an answer"))
  })

  copies = List.filled_by(plan.lots.size, index => @cluster.copies(LotId(index)))
  Run { outcomes, copies, traffic: @network.traffic }
}

// Tasks in order of time. Those that are due together run in the order that they were added.
type Agenda { now: Int = 0, added: Int = 0, entries: Heap<Entry> = Heap() }
type Entry { due: Int, number: Int, task: Task }

fn is_earlier(a: Entry, b: Entry) -> Bool { (a.due, a.number) < (b.due, b.number) }

fn Agenda.add(edit self, delay: Int, take task: Task) {
  @entries.push(Entry { due: @now + delay, number: @added, task }, is_earlier)
  @added += 1
}

fn Agenda.next(edit self) -> Task? {
  entry = try @entries.pop(is_earlier)
  @now = entry.due
  entry.task
}
