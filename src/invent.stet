// Makes up a plan, in which orders overlap often and some lots run out.
import cli
import random

type Positive = u32 where it >= 1

pub data Shape {
  seed: Int = 1,  // decides what's in the plan
  lots: Positive = 6,
  orders: u32 = 12,
  servers: Positive = 5,   // how many the lots are spread over
  replicas: Positive = 2,  // how many servers hold each lot
  failures: u32 = 2,
}
  where replicas <= servers, "--replicas can't be more than --servers",
    failures == 0 or replicas > 1, "a lot with one replica wouldn't survive --failures"

pub Shape is cli.Cli

// Neighboring lots share a shade, so most orders, which take neighbors, match.
const shades: List<Text> = ["ivory", "slate", "terracotta"]
const lots_per_shade = 5
const max_lots_per_order = 3
const max_boxes_per_line = 10
const ms_per_order = 200

// Passes each line of the plan to `print`.
pub fn write_plan(shape: Shape, print: fn(Str)) {
  var rng = random.new(shape.seed)
  demand = Int(shape.orders) * max_boxes_per_line / shape.lots
  for lot in 0..Int(shape.lots) {
    boxes = max_boxes_per_line + rng.between(demand / 3, demand)
    servers = List.filled_by(shape.replicas, index => server_name(shape, lot, index)).join(" ")
    print("lot L{lot + 1} {shade_of(lot)} {boxes} on {servers}")
  }

  for number in 0..Int(shape.orders) { print(order_line(shape, number, edit rng)) }
  for _ in 0..shape.failures {
    server = server_name(shape, rng.below(shape.lots), rng.below(shape.replicas))
    print("fail {server} at {rng.between(0, Int(shape.orders) * ms_per_order)}")
  }
}

fn order_line(shape: Shape, number: Int, edit rng: random.Rng) -> Text {
  first = rng.below(shape.lots)
  count = rng.between(1, min(max_lots_per_order, shape.lots - first))
  wants =
    List.filled_by(count, index => "L{first + index + 1}:{rng.between(1, max_boxes_per_line)}")
  at = number * ms_per_order + rng.below(ms_per_order)
  "order o{number + 1} {shade_of(first)} {wants.join(" ")} at {at}"
}

fn shade_of(lot: Int) -> Str { shades[lot / lots_per_shade % shades.size] }

fn server_name(shape: Shape, lot: Int, replica: Int) -> Text {
  "s{(lot + replica) % shape.servers + 1}"
}
