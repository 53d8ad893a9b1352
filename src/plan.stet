// A plan says what to simulate. A # at the start of a word begins a comment, and each line is one
// of these:
//
//     lot NAME SHADE BOXES on SERVER...
//     order NAME SHADE LOT:BOXES... [at MS] [confirmed MS] [tries N] [until MS]
//     order NAME SHADE BOXES [at MS] [confirmed MS] [tries N] [until MS]
//     fail SERVER at MS
import unicode
import ./orders { Demand, LotId, OrderId, Quantity, Request, TryNumber, Want, Wants }
import ./roster { Chain, ServerId }
import ./stock { Count, Lot }

// The limit is some 30,000 years, which leaves the simulator's clock room to run on.
pub type Millis = Int where 0 <= it <= 1_000_000_000_000_000

pub data PlannedLot { name: Text, opening: Lot, chain: Chain }

// The clerk reads the lots at `opens`, and holds the order back until `confirmed`. It gives up at
// `until`, if it has no answer by then.
pub data PlannedOrder {
  name: Text,
  request: Request,
  opens: Millis,
  confirmed: Millis,
  until: Millis? = none,
}

// Whichever server is in the seat at the time fails.
pub data PlannedFailure { seat: Size, at: Millis }

// An id is a position in one of these lists.
pub data Plan {
  lots: List<PlannedLot> = [],
  orders: List<PlannedOrder> = [],
  servers: List<Text> = [],
  failures: List<PlannedFailure> = [],
}

pub fn Plan.lot_name(self, id: LotId) -> Str { @lots[Int(id)].name }
pub fn Plan.order_name(self, id: OrderId) -> Str { @orders[Int(id)].name }

// The replacements of s1 are s1#2, s1#3 and so on. No name in a plan can have a #.
pub fn Plan.server_name(self, id: ServerId) -> Text {
  name = @servers[id.seat]
  if id.generation == 1 { name } else { "{name}#{id.generation}" }
}

pub data Mistake { line_number: Int, message: Text }

// `default_tries` is for the orders that don't give their own.
pub fn parse(text: Str, default_tries: TryNumber = 1) -> Plan {
  claim if succeeds {
    every order in result.orders { has_plausible_shade(order, result.lots) }
  }

  var parser = Parser { default_tries }

  // `lines` drops an opening byte order mark. It doesn't split at a lone CR, which `words` would
  // then take for a space.
  for index, line in text.replace("\r\n", "\n").replace("\r", "\n").lines() {
    parser.add_line(index + 1, words_before_comment(line)) catch problem {
      fail Mistake { line_number: index + 1, message: problem.message }
    }
  }

  Parser { plan, orders, .. } = take parser
  Plan { ..plan, orders: resolve_shades(orders, plan.lots) }
}

// An order's LOT:BOXES never passes for its shade, unless that's really some lot's shade.
pub spec fn has_plausible_shade(order: PlannedOrder, lots: [PlannedLot]) -> Bool {
  if order.request.shade.has(':') {
    any lot in lots { lot.opening.shade == order.request.shade }
  }
}

// An order as its line has it. Its shade's lots aren't known yet, since they may be on later lines.
data WrittenOrder { line_number: Int, name: Text, shade: Text, demand: WrittenDemand, terms: Terms }

type WrittenDemand = named(Wants) | by_shade(Quantity)

// What may follow an order's boxes, with the defaults filled in.
data Terms { opens: Millis, confirmed: Millis, tries: TryNumber, until: Millis? }

// Gives each order by shade its lots. Refuses the first order whose shade looks like LOT:BOXES, and
// is no lot's.
fn resolve_shades(take orders: List<WrittenOrder>, lots: [PlannedLot]) -> List<PlannedOrder> {
  claim if succeeds {
    every order in result { has_plausible_shade(order, lots) }
  }

  shades = lots_by_shade(lots)
  var planned = List<PlannedOrder>()
  planned.reserve(orders.size)
  for order in take orders {
    WrittenOrder { line_number, name, shade, demand: written, terms } = take order
    if shade.has(':') and not shades.has(shade) {
      message = "order {name} seems to lack its shade, since no lot has the shade {shade}"
      fail Mistake { line_number, message }
    }

    demand: Demand = match take written {
      :named(wants) => :named(wants)
      :by_shade(boxes) => :by_shade(boxes, shades.get(shade) else Frozen.of([]))
    }

    Terms { opens, confirmed, tries, until } = terms
    request = Request { shade, demand, tries }
    planned.push(PlannedOrder { name, request, opens, confirmed, until })
  }

  planned
}

fn lots_by_shade(lots: [PlannedLot]) -> Map<Str, Frozen<List<LotId>>> {
  claim every shade, _ in result {
    any lot in lots { lot.opening.shade == shade }
  }

  var shades = Map<Str, Frozen<List<LotId>>>()
  for index, lot in lots {
    edit ids = shades.get_or_insert_by(lot.opening.shade, () => Frozen.of([]))
    ids.edit_value(list => list.push(LotId(index)))
  }

  shades
}

type Problem { message: Text }

fn words_before_comment(line: Str) -> List<Str> {
  var words = List<Str>()
  for word in line.words() {
    if word.starts_with("#") { break }
    words.push(word)
  }

  words
}

type Parser {
  default_tries: TryNumber,
  plan: Plan = Plan {},  // All but the orders.
  orders: List<WrittenOrder> = [],
  lot_ids: Map<Text, LotId> = Map(),
  server_ids: Map<Text, ServerId> = Map(),
  order_names: Set<Text> = Set(),
  sole_holders: Set<ServerId> = Set(),  // The servers that have some lot's only replica.
  failing: Set<ServerId> = Set(),
}

fn Parser.add_line(edit self, line_number: Int, words: [Str]) {
  check_characters(words)
  match words {
    [] => {}
    ["lot", name, shade, boxes, "on", _, ..] => @add_lot(name, shade, boxes, words[5..])
    ["lot", ..] => fail Problem { message: "expected lot NAME SHADE BOXES on SERVER..." }
    ["order", name, shade, ..] => @add_order(line_number, name, shade, words[3..])
    ["order", ..] => fail malformed_order()
    ["fail", server, "at", time] => @add_failure(server, time)
    ["fail", ..] => fail Problem { message: "expected fail SERVER at MS" }
    [word, ..] => fail Problem { message: "expected lot, order or fail, and not {word}" }
  }
}

fn check_characters(words: [Str]) {
  for word in words {
    for c in word.chars {
      if c.is_unsafe_to_print() {
        fail Problem { message: "a word has a character that can't be printed" }
      }

      if is_invisible(c) {
        code = "U+{Int(c).hex(4).upper_ascii()}"
        fail Problem { message: "{code} is invisible, and can only be in a comment" }
      }
    }
  }

  if words.first_where(word => word.has('#')) is some(word) {
    fail Problem { message: "a # can only start a comment, and can't be inside {word}" }
  }
}

// The joiners U+200C and U+200D aren't among these, since some scripts need them in their words.
fn is_invisible(c: Char) -> Bool {
  c is '\u{ad}' | '\u{200b}' | '\u{2060}' | '\u{feff}' or unicode.category(c) == :space_separator
}

fn Parser.add_lot(edit self, name: Str, shade: Str, boxes: Str, servers: [Str]) {
  if @lot_ids.has(name) { fail Problem { message: "there's already a lot {name}" } }
  if Set.of(servers).size < servers.size {
    fail Problem { message: "lot {name} is on the same server twice" }
  }

  chain = servers.map(server => @add_server(server))
  if chain is [only] {
    @sole_holders.add(only)
    @check_no_lot_is_lost(only)
  }

  @lot_ids[name] = LotId(@plan.lots.size)
  @plan.lots.push(PlannedLot { name, opening: Lot.new(shade, parse_count(boxes)), chain })
}

fn Parser.add_server(edit self, name: Str) -> ServerId {
  if @server_ids.get(name) is some(id) { return id }
  id = ServerId.first(@plan.servers.size)
  @server_ids[name] = id
  @plan.servers.push(name)
  id
}

fn Parser.add_failure(edit self, name: Str, time: Str) {
  id = @server_ids.get(name) else fail Problem { message: "no earlier line has a server {name}" }
  @failing.add(id)
  @check_no_lot_is_lost(id)
  @plan.failures.push(PlannedFailure { seat: id.seat, at: parse_time(time) })
}

fn Parser.check_no_lot_is_lost(self, id: ServerId) {
  if @failing.has(id) and @sole_holders.has(id) {
    fail Problem {
      message: "{@plan.server_name(id)} can't both fail and hold a lot's only replica",
    }
  }
}

fn Parser.add_order(edit self, line_number: Int, name: Str, shade: Str, words: [Str]) {
  if not @order_names.add(name) { fail Problem { message: "there's already an order {name}" } }

  terms_start =
    words.find_where(word => word is "at" | "confirmed" | "tries" | "until") else words.size
  demand = @parse_demand(name, words[..terms_start])
  terms = parse_terms(words[terms_start..], @default_tries)
  @orders.push(WrittenOrder { line_number, name, shade, demand, terms })
}

fn Parser.parse_demand(self, name: Str, words: [Str]) -> WrittenDemand {
  if words is [word] and not word.has(':') {
    boxes = Quantity.of(parse_count(word))
      else fail Problem { message: "an order takes at least 1 box" }
    return :by_shade(boxes)
  }

  if words.is_empty() { fail malformed_order() }
  wants = words.map(word => @parse_want(word)).sorted_by(want => want.lot)
  for i in 1..wants.size {
    if wants[i - 1].lot == wants[i].lot {
      fail Problem { message: "order {name} names lot {@plan.lot_name(wants[i].lot)} twice" }
    }
  }

  :named(wants)
}

fn Parser.parse_want(self, word: Str) -> Want {
  (name, some(boxes)) = word.cut_last(':') else fail malformed_order()
  lot = @lot_ids.get(name) else fail Problem { message: "no earlier line has a lot {name}" }
  quantity = Quantity.of(parse_count(boxes))
    else fail Problem { message: "an order takes at least 1 box from each of its lots" }

  Want { lot, boxes: quantity }
}

// Each term is optional, but their order is fixed.
fn parse_terms(words: [Str], default_tries: TryNumber) -> Terms {
  (before_until, until_word) = cut_last_term(words, "until")
  (before_tries, tries_word) = cut_last_term(before_until, "tries")
  (before_confirmed, confirmed_word) = cut_last_term(before_tries, "confirmed")
  (stray, at_word) = cut_last_term(before_confirmed, "at")

  // The order of these steps decides which of a line's mistakes is reported.
  until = until_word.map(word => parse_time(word))
  tries = tries_word.map(word => parse_tries(word)) else default_tries
  if not stray.is_empty() { fail malformed_order() }
  opens = at_word.map(word => parse_time(word)) else 0
  confirmed = confirmed_word.map(word => parse_time(word)) else opens
  if confirmed < opens {
    fail Problem { message: "an order can't be confirmed before it starts" }
  }

  if until is some(time) and time <= opens {
    fail Problem { message: "an order's until must be later than its at" }
  }

  Terms { opens, confirmed, tries, until }
}

// If the words end with this keyword and a value, returns those before it and the value.
fn cut_last_term(words: [Str], keyword: Str) -> ([Str], Str?) {
  if words is [.., name, value] and name == keyword { return (words[..words.size - 2], value) }
  (words, none)
}

fn parse_count(word: Str) -> Count {
  if word.parse_digits(10) is some(number) and Count.of(number) is some(count) { return count }
  fail Problem { message: "expected a number of boxes below 2^63, and not {word}" }
}

fn parse_time(word: Str) -> Millis {
  if word.parse_digits(10) is some(number) and Millis.of(number) is some(time) { return time }
  fail Problem { message: "expected milliseconds from 0 to 10^15, and not {word}" }
}

fn parse_tries(word: Str) -> TryNumber {
  if word.parse_digits(10) is some(number) and TryNumber.of(number) is some(tries) { return tries }
  fail Problem { message: "expected a number of tries from 1 to 1000000, and not {word}" }
}

fn malformed_order() -> Problem {
  options = "[at MS] [confirmed MS] [tries N] [until MS]"
  Problem { message: "expected order NAME SHADE (LOT:BOXES... | BOXES) {options}" }
}
