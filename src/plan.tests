const two_lots = "lot A ivory 10 on s1 s2\nlot B ivory 0 on s2  # sold out\n"

test "a plan's lots, servers and orders are numbered as they first appear" {
  plan = parse(two_lots + "\n  order hall ivory B:2 A:3 at 5 confirmed 9\r\n")
  expect plan.servers == ["s1", "s2"]
  expect plan.lots == [
    PlannedLot {
      name: "A",
      opening: Lot.new("ivory", 10),
      chain: [ServerId.first(0), ServerId.first(1)],
    },
    PlannedLot { name: "B", opening: Lot.new("ivory", 0), chain: [ServerId.first(1)] },
  ]

  // However the order lists its lots, it visits them in the plan's order.
  wants: List<Want> = [Want { lot: LotId(0), boxes: 3 }, Want { lot: LotId(1), boxes: 2 }]
  request = Request { shade: "ivory", demand: :named(wants) }
  expect plan.orders == [PlannedOrder { name: "hall", request, opens: 5, confirmed: 9 }]
}

test "an order by shade has every lot of that shade, wherever the plan lists it" {
  plan = parse(
    two_lots
      + "order x ivory 40 at 5 confirmed 9 tries 2\norder y Ivory 1\n"
      + "lot C slate 1 on s1\nlot D ivory 1 on s1"
  )
  ivory = Frozen.of([0, 1, 3].map(index => LotId(index)))
  request = Request { shade: "ivory", demand: :by_shade(40, ivory), tries: 2 }
  expect plan.orders[0] == PlannedOrder { name: "x", request, opens: 5, confirmed: 9 }
  expect plan.orders[1].request.demand == :by_shade(1, Frozen.of([]))
}

test "a lone carriage return ends a line" {
  plan = parse("lot A ivory 10 on s1 s2\rorder x ivory A:1\r")
  expect plan.servers == ["s1", "s2"] and plan.orders.size == 1
}

table LineEnd | text: Str {
  lf          | "\n"
  cr_lf       | "\r\n"
  cr          | "\r"
}

test "a plan and its line numbers are the same, however its lines end" {
  lines = ["lot A ivory 10 on s1 s2", "order x ivory A:1", "fail s1 at 5"]
  var text = ""
  for line in lines {
    text.add(line + each("", " # note") + each(LineEnd.all).text)
  }

  expect parse(text) == parse(lines.join("\n"))
  expect parse(text + "tile") fails Mistake { line_number: 4, .. }
}

expect parse("") == Plan {}
expect parse("{two_lots}fail s1 at 5").failures == [PlannedFailure { seat: 0, at: 5 }]

fn times(suffix: Str) -> (Int, Int) {
  order = parse("{two_lots}order hall ivory A:1 {suffix}").orders[0]
  (order.opens, order.confirmed)
}

test times {
  ""             => (0, 0)
  "at 7"         => (7, 7)
  "confirmed 7"  => (0, 7)
  "at 7 tries 2" => (7, 7)
}

// The order's tries, if the default is 3.
fn tries(suffix: Str) -> Int {
  parse("{two_lots}order hall ivory A:1 {suffix}", 3).orders[0].request.tries
}

test tries {
  ""                               => 3
  "tries 1"                        => 1
  "at 7 confirmed 8 tries 1000000" => 1_000_000
}

fn until(rest: Str) -> Millis? { parse("{two_lots}order hall ivory {rest}").orders[0].until }

test until {
  "A:1"                                    => none
  "A:1 until 1"                            => 1
  "3 at 7 until 8"                         => 8
  "3 confirmed 9 until 8"                  => 8
  "A:1 at 7 confirmed 8 tries 2 until 900" => 900
  "3 until 1000000000000000"               => 1_000_000_000_000_000
}

test "until is still a name for a lot, a shade, a server or an order" {
  plan = parse("lot until until 1 on until\norder until until until:1 at 2 tries 3 until 4")
  request = Request { shade: "until", demand: :named([Want { lot: LotId(0), boxes: 1 }]), tries: 3 }
  expect plan.orders == [PlannedOrder { name: "until", request, opens: 2, confirmed: 2, until: 4 }]
}

// The message for a mistake in the last of these lines.
fn mistake(lines: Str) -> Text {
  _ = parse(two_lots + lines) catch e {
    expect e.line_number == 2 + lines.lines().size
    return e.message
  }

  "no mistake"
}

const order_form =
  "expected order NAME SHADE (LOT:BOXES... | BOXES) [at MS] [confirmed MS] [tries N] [until MS]"

test mistake {
  "tile A"                                => "expected lot, order or fail, and not tile"
  "lot C ivory 5 on"                      => "expected lot NAME SHADE BOXES on SERVER..."
  "lot A slate 5 on s1"                   => "there's already a lot A"
  "lot C ivory 5 on s1 s3 s1"             => "lot C is on the same server twice"
  "lot C ivory -1 on s1"                  => "expected a number of boxes below 2^63, and not -1"
  "lot C ivory 9223372036854775807 on s1" => "no mistake"
  "lot C ivory 9223372036854775808 on s1" => "expected a number of boxes below 2^63, and not 9223372036854775808"
  "lot C\u{1b} ivory 5 on s1"             => "a word has a character that can't be printed"
  "fail s1"                               => "expected fail SERVER at MS"
  "fail s9 at 5"                          => "no earlier line has a server s9"
  "fail s2 at 5"                          => "s2 can't both fail and hold a lot's only replica"
  "fail s1 at 5\nlot C ivory 5 on s1"     => "s1 can't both fail and hold a lot's only replica"
  "order x"                               => order_form
  "order x ivory at 5"                    => order_form
  "order x ivory A:1 at"                  => order_form
  "order x ivory A:1 at 5 B:1"            => order_form
  "order x ivory 3 A:2"                   => order_form
  "order x ivory A:2 3"                   => order_form
  "order x ivory 3 4"                     => order_form
  "order x ivory 0"                       => "an order takes at least 1 box"
  "order x ivory A"                       => "expected a number of boxes below 2^63, and not A"
  "order x ivory tries 2"                 => order_form
  "order x ivory A:1 tries"               => order_form
  "order x ivory A:1 tries 2 at 5"        => order_form
  "order x ivory A:1 tries 2 tries 2"     => order_form
  "order x ivory A:1 tries 0"             => "expected a number of tries from 1 to 1000000, and not 0"
  "order x ivory A:1 tries 1000001"       => "expected a number of tries from 1 to 1000000, and not 1000001"
  "order x ivory until 5"                 => order_form
  "order x ivory A:1 until"               => order_form
  "order x ivory A:1 until 5 tries 2"     => order_form
  "order x ivory A:1 until 5 until 6"     => order_form
  "order x ivory A:1 until 0"             => "an order's until must be later than its at"
  "order x ivory A:1 at 5 until 4"        => "an order's until must be later than its at"
  "order x ivory A:1 until -1"            => "expected milliseconds from 0 to 10^15, and not -1"
  "order x ivory C:1"                     => "no earlier line has a lot C"
  "order x ivory A:0"                     => "an order takes at least 1 box from each of its lots"
  "order x ivory A:1 B:1 A:2"             => "order x names lot A twice"
  "order x ivory A:1\norder x ivory B:1"  => "there's already an order x"
  "order x ivory A:1 at 5 confirmed 4"    => "an order can't be confirmed before it starts"
  "order x ivory A:1 at 1000000000000001" => "expected milliseconds from 0 to 10^15, and not 1000000000000001"
}

test "of several mistakes in an order's terms, the same one is always reported" {
  expect mistake("order x ivory 1 at a confirmed c tries t until u").ends_with("not u")
  expect mistake("order x ivory 1 at a confirmed c stray tries t").ends_with("not t")
  expect mistake("order x ivory 1 at a stray confirmed c") == order_form
  expect mistake("order x ivory 1 at a confirmed c").ends_with("not a")
  expect mistake("order x ivory 1 at 5 confirmed 4 until 3").ends_with("before it starts")
}

// A plan's lines, with each option left out where it has its default.
fn write_back(plan: Plan) -> List<Text> {
  lots = plan.lots.map(lot => {
    servers = lot.chain.map(id => plan.server_name(id)).join(" ")
    "lot {lot.name} {lot.opening.shade} {lot.opening.boxes} on {servers}"
  })

  failures = plan.failures.map(failure => "fail {plan.servers[failure.seat]} at {failure.at}")
  lots + plan.orders.map(order => write_order(plan, order)) + failures
}

fn write_order(plan: Plan, order: PlannedOrder) -> Text {
  var line = "order {order.name} {order.request.shade}"
  match order.request.demand {
    :named(wants) => for want in wants { line.add(" {plan.lot_name(want.lot)}:{want.boxes}") }
    :by_shade(boxes, _) => line.add(" {boxes}")
  }

  if order.opens > 0 { line.add(" at {order.opens}") }
  if order.confirmed > order.opens { line.add(" confirmed {order.confirmed}") }
  if order.request.tries > 1 { line.add(" tries {order.request.tries}") }
  if order.until is some(time) { line.add(" until {time}") }
  line
}

// What the lines say, without white space, comments or a zero in front of a number.
fn gist(lines: [Text]) -> List<Text> {
  lines
    .map(line => " {line.words().list().join(" ")}".cut_text(" #").0.replace(" 0", " "))
    .map(line => line.replace(":0", ":"))
    .filter(line => not line.is_blank())
}

const every_form = """
  lot A ivory 10 on s1 s2
  lot B ral:9001 25 on s2 s3
  order hall ivory A:3 B:2 at 5 confirmed 900 tries 2 until 700
  order yard ral:9001 4 at 6 confirmed 800 tries 3 until 600
  fail s1 at 50
  """

// Wherever the character is put in a plan, that's refused, or else all that it says is kept.
fn expect_nothing_ignored(stray: Char) {
  for at in 1..=every_form.size {
    text = "{every_form[..at]}{stray}{every_form[at..]}"
    plan = parse(text) catch _ { continue }
    expect gist(write_back(plan)) == gist(text.split_in(line_ends).map(line => "{line}"))
  }
}

const line_ends = ascii_set("\r\n")

expect write_back(parse(every_form)).join("\n") == every_form

test "nothing in a plan is ignored but white space and comments" {
  expect_nothing_ignored(Char(u8(each(0..128))))
}

test "nothing in a plan is ignored, in any script" (stray: Char) { expect_nothing_ignored(stray) }

table Shade | word: Str  | has_colon: Bool {
  plain     | "ivory"    | false
  coded     | "ral:9001" | true
  capital   | "RAL:9001" | true
  like_want | "A:2"      | true
  colon     | ":"        | true
}

type ShadeLine = lot(Shade) | named(Shade) | by_shade(Shade) | blank

test "a plan is refused at the first order whose shade has a colon and is no lot's" (
  lines: List<ShadeLine>,
) {
  var text: Text = two_lots
  for index, line in lines {
    text.add(match line {
      :lot(shade) => "lot L{index} {shade.word} 5 on s1\n"
      :named(shade) => "order o{index} {shade.word} B:1\n"
      :by_shade(shade) => "order o{index} {shade.word} 5 at 9\n"
      :blank => "\n"
    })
  }

  culprit = lines.find_where(line => {
    line is :named(shade) | :by_shade(shade) and shade.has_colon and not lines.has(:lot(shade))
  })

  expect refused_at(text) == culprit.map(index => index + 3)
}

// Returns the mistake's line number, or none if the plan is accepted.
fn refused_at(text: Str) -> Int? {
  _ = parse(text) catch mistake { return mistake.line_number }
  none
}

test "any order is refused if its shade is left out" {
  demand = each("A:2", "A:2 B:1", "B:1 A:2", "5")
  options = each("", "at 5", "confirmed 5", "tries 2", "until 5", "at 5 confirmed 6")
  expect refused_at("{two_lots}order hall ivory {demand} {options}") is none
  expect refused_at("{two_lots}order hall {demand} {options}") == 3
}

// These are written out, so that the test doesn't share the code's tables.
fn cannot_be_seen(code: Int) -> Bool {
  code is 0xa0 | 0x1680 | 0x2000..=0x200a | 0x202f | 0x205f | 0x3000
    or code is 0xad | 0x200b | 0x2060 | 0xfeff
}

test "a name may have any printable character but a space, a # and those that can't be seen" {
  set_time_limit(120s)
  for code in 0..=0x10ffff {
    c = Char.of(u32(code)) else continue
    is_allowed = not (cannot_be_seen(code) or c.is_unsafe_to_print() or c is ' ' | '#')
    expect (code, refused_at("lot A iv{c}ory 1 on s1") is none) == (code, is_allowed)
  }
}

test "a character that can't be seen is refused by its code, anywhere but in a comment" {
  code = each(List.filled_by(0x10000, n => n).filter(n => cannot_be_seen(n)))
  c = Char.of(u32(code)) else panic("each of those is a character")
  for at in 0..=every_form.size {
    (before, after) = (every_form[..at], every_form[at..])
    expect refused_at("{before} #{c}\n{after}") == refused_at("{before}\n{after}")
    if at == 0 and code == 0xfeff {
      expect parse("{c}{after}") == parse(after)
    } else {
      line_number = before.count("\n") + 1
      message = "U+{code.hex(4).upper_ascii()} is invisible, and can only be in a comment"
      expect parse("{before}{c}{after}") fails Mistake(mistake)
        and mistake == Mistake { line_number, message }
    }
  }
}
