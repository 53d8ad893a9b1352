// These tests run the real main on a simulated machine.
import server/scenarios { CommandResult, run_command }
import ./clerk { Outcome }
import ./helpers { committed_after }
import ./orders { LotId, OrderId, Verdict }

pub const showroom: Str = embed "../examples/showroom.plan"
const rush: [u8] = embed "../examples/rush.plan"
const quotes: [u8] = embed "../examples/quotes.plan"

pub fn with_tool(scene: fn()) {
  scenarios.run(main, autostart: false, () => {
    scenarios.write_file("showroom.plan", showroom)
    scene()
  })
}

// The options for a network that loses and repeats nothing.
pub const calm = "--drop 0 --repeat 0"

pub fn tiles(arguments: Str, input: [u8] = []) -> CommandResult {
  var ended = CommandResult {}
  with_tool(() => { ended = run_command(arguments, input) })
  ended
}

// Runs a plan, which has to succeed, and returns what's printed.
pub fn output_of(input: Str, options: Str = calm) -> Text {
  ended = tiles("run - {options}", input)
  expect ended.exit_code == 0 and ended.stderr == ""
  ended.stdout
}

// The lines, without the spaces that line up their columns.
pub fn rows_of(output: Str) -> List<Text> {
  output.lines().map(line => line.words().list().join(" "))
}

fn refused(message: Str) -> CommandResult {
  CommandResult { exit_code: 2, stderr: "tiles: {message}\n" }
}

test "the example prints its outcomes, their sequence and the stock" with scenarios {
  stdout = """
    Failures
      s1  failed at 50 ms    replaced by s1#2 at 350 ms
      s4  failed at 6040 ms  replaced by s4#2 at 6340 ms

    Outcomes
      kitchen  committed
      cellar   committed
      terrace  rejected   short: C has only 12 boxes
      stairs   rejected   wrong shade: D is slate
      hall     rejected   outdated: it read B at version 1, and found 2
      porch    committed

    One at a time
      1.  kitchen  takes A:10 B:5
      2.  cellar   takes D:30
      3.  porch    takes B:5 C:2 after kitchen

    Final stock
      A  ivory  30 boxes  version 1  on s2 s1#2
      B  ivory  15 boxes  version 2  on s3 s1#2
      C  ivory  10 boxes  version 1  on s2 s4#2
      D  slate  0 boxes   version 1  on s3 s4#2

    Messages: 87 sent, 0 dropped, 0 repeated

    """
  with_tool(() => {
    expect run_command("run showroom.plan --drop 0 --repeat 0") == CommandResult { stdout }
  })
}

test "a plan can come from standard input, with a byte-order mark and no orders" with scenarios {
  stdout = "Failures\n  none\n\nOutcomes\n  none\n\nOne at a time\n  none\n\n"
    + "Final stock\n  Å  blå  1 box  version 0  on s1\n\n"
    + "Messages: 0 sent, 0 dropped, 0 repeated\n"
  with_tool(() => {
    expect run_command("run -", input: "\u{feff}lot Å blå 1 on s1") == CommandResult { stdout }
  })
}

test "bad input exits with 2" with scenarios {
  with_tool(() => {
    expect run_command("run x") == refused("\"x\": no such file or folder")
    expect run_command("run -", input: "\norder x ivory A:1")
      == refused("line 2: no earlier line has a lot A")
    scenarios.write_file("binary", [u8(0xff)])
    expect run_command("run binary") == refused("the plan isn't UTF-8")
    expect run_command("run showroom.plan --drop 100").exit_code == 2
    for tries in ["0", "-1", "1000001", "many"] {
      expect run_command("run showroom.plan --tries {tries}").exit_code == 2
    }
  })
}

fn expect_refusal(input: Str, message: Str) {
  with_tool(() => {
    expect run_command("run -", input: input) == refused(message)
  })
}

test "a # inside a word exits with 2" with scenarios {
  (input, message) = each(
    (
      "# two racks\nlot A ivory 10 on rack#1 rack#2\norder hall ivory A:1\n",
      "line 2: a # can only start a comment, and can't be inside rack#1",
    ),
    (
      "lot A ivory 10 on s1\nlot B ivory 10 on s2\norder hall ivory A:1#x B:2\n",
      "line 3: a # can only start a comment, and can't be inside A:1#x",
    ),
  )
  expect_refusal(input, message)
}

test "an order whose shade was forgotten exits with 2" with scenarios {
  lots = "lot A ivory 10 on s1\nlot B ivory 10 on s2\n"
  (orders, line_number) = each(
    ("order hall A:2 B:1\n", 3),
    ("order bath ivory A:1\n\norder hall A:2 5 at 1000\nlot C ivory 4 on s1\n", 5),
  )
  message = "order hall seems to lack its shade, since no lot has the shade A:2"
  expect_refusal(lots + orders, "line {line_number}: {message}")
}

test "a pasted space exits with 2, and so does a second byte-order mark" with scenarios {
  (input, line_number, code) = each(
    ("lot A ivory\u{a0} 10 on s1\norder hall ivory A:1\n", 1, "U+00A0"),
    ("lot A ivory 10 on s1\norder hall ivory\u{200b} A:1\n", 2, "U+200B"),
    ("\u{feff}\u{feff}lot A ivory 10 on s1\n", 1, "U+FEFF"),
  )
  expect_refusal(input, "line {line_number}: {code} is invisible, and can only be in a comment")
}

// Runs a plan on a network that loses and repeats nothing.
fn expect_report(input: Str, stdout: Str, options: Str = "") {
  with_tool(() => {
    expect run_command("run - --drop 0 --repeat 0 {options}", input: input)
      == CommandResult { stdout }
  })
}

test "a comment starts at the start of a word, and may have anything in it" with scenarios {
  input = "\u{feff}#stock on rack#1\n"
    + "lot A ivory 10 on s1 s\u{200c}2\t#pasted:\u{a0}spare\u{200b}\n"
    + "lot B ivory 5 on s1 # see rack#2\n"
    + "  ## orders\n"
    + "order\thall ivory A:3 B:2 at 1000 #B:1\n"
  stdout = """
    Failures
      none

    Outcomes
      hall  committed

    One at a time
      1.  hall  takes A:3 B:2

    Final stock
      A  ivory  7 boxes  version 1  on s1 s\u{200c}2
      B  ivory  3 boxes  version 1  on s1

    Messages: 10 sent, 0 dropped, 0 repeated

    """
  expect_report(input, stdout)
}

test "a shade may have a colon if some lot has it, and needn't be any lot's otherwise"
    with scenarios {
  input = """
    lot A ivory 10 on s1
    order hall ral:9001 4 at 1000
    lot B ral:9001 9 on s1 s2
    order bath ral:9001 B:2 at 2000
    order den ral:9001 A:1 at 3000
    order yard blue 5 at 4000
    """
  stdout = """
    Failures
      none

    Outcomes
      hall  committed
      bath  committed
      den   rejected   wrong shade: A is ivory
      yard  rejected   short: the blue lots have only 0 boxes

    One at a time
      1.  hall  takes B:4
      2.  bath  takes B:2 after hall

    Final stock
      A  ivory     10 boxes  version 0  on s1
      B  ral:9001  3 boxes   version 2  on s1 s2

    Messages: 16 sent, 0 dropped, 0 repeated

    """
  expect_report(input, stdout)
}

test "an order that's outdated at its second lot commits on its next try" with scenarios {
  input = """
    lot A ivory 10 on s1
    lot B ivory 10 on s2
    order bath ivory B:4 at 1000
    order hall ivory A:3 B:2 confirmed 5000 tries 2
    """
  stdout = """
    Failures
      none

    Outcomes
      bath  committed
      hall  committed  on try 2

    One at a time
      1.  bath  takes B:4
      2.  hall  takes A:3 B:2 after bath

    Final stock
      A  ivory  7 boxes  version 1  on s1
      B  ivory  4 boxes  version 2  on s2

    Messages: 20 sent, 0 dropped, 0 repeated

    """
  expect_report(input, stdout)
}

test "--tries is for the orders that don't give their own, and retries only the outdated"
    with scenarios {
  input = """
    lot A ivory 10 on s1
    lot D slate 10 on s2
    order bath ivory A:6 at 1000
    order hall ivory A:5 confirmed 2000
    order porch ivory A:1 confirmed 3000 tries 1
    order stairs ivory D:1 at 4000
    order den ivory A:4 confirmed 5000
    """
  stdout = """
    Failures
      none

    Outcomes
      bath    committed
      hall    rejected   short: A has only 4 boxes, on try 2
      porch   rejected   outdated: it read A at version 0, and found 1
      stairs  rejected   wrong shade: D is slate
      den     committed  on try 2

    One at a time
      1.  bath  takes A:6
      2.  den   takes A:4 after bath

    Final stock
      A  ivory  0 boxes   version 2  on s1
      D  slate  10 boxes  version 0  on s2

    Messages: 28 sent, 0 dropped, 0 repeated

    """
  expect_report(input, stdout, "--tries 3")
}

test "an order by shade takes from the smallest lot that has enough, and the first of equals"
    with scenarios {
  input = """
    lot A ivory 50 on s1
    lot B ivory 20 on s2 s3
    lot C ivory 20 on s4
    lot D slate 15 on s5
    order kitchen ivory 15
    order hall ivory 5 at 1000
    """
  stdout = """
    Failures
      none

    Outcomes
      kitchen  committed
      hall     committed

    One at a time
      1.  kitchen  takes B:15
      2.  hall     takes B:5 after kitchen

    Final stock
      A  ivory  50 boxes  version 0  on s1
      B  ivory  0 boxes   version 2  on s2 s3
      C  ivory  20 boxes  version 0  on s4
      D  slate  15 boxes  version 0  on s5

    Messages: 20 sent, 0 dropped, 0 repeated

    """
  expect_report(input, stdout)
}

test "an order by shade empties the largest lots, wherever they're listed, or is short"
    with scenarios {
  input = """
    lot A ivory 10 on s1
    lot B ivory 30 on s2
    lot C ivory 8 on s3
    order terrace ivory 65
    order hall ivory 14 at 1000
    order pool teal 1 at 2000
    lot D ivory 30 on s4
    """
  stdout = """
    Failures
      none

    Outcomes
      terrace  committed
      hall     rejected   short: the ivory lots have only 13 boxes
      pool     rejected   short: the teal lots have only 0 boxes

    One at a time
      1.  terrace  takes B:30 C:5 D:30

    Final stock
      A  ivory  10 boxes  version 0  on s1
      B  ivory  0 boxes   version 1  on s2
      C  ivory  3 boxes   version 1  on s3
      D  ivory  0 boxes   version 1  on s4

    Messages: 22 sent, 0 dropped, 0 repeated

    """
  expect_report(input, stdout, "--tries 5")
}

test "an order by shade chooses again on each try" with scenarios {
  input = """
    lot A ivory 10 on s1
    lot B ivory 30 on s2
    order bath ivory A:5 B:1 at 1000
    order hall ivory 8 confirmed 2000 tries 2
    order porch ivory 3 confirmed 3000
    order yard ivory 27 confirmed 4000 tries 9
    """
  stdout = """
    Failures
      none

    Outcomes
      bath   committed
      hall   committed  on try 2
      porch  rejected   outdated: it read A at version 0, and found 1
      yard   rejected   short: the ivory lots have only 26 boxes, on try 2

    One at a time
      1.  bath  takes A:5 B:1
      2.  hall  takes B:8 after bath

    Final stock
      A  ivory  5 boxes   version 1  on s1
      B  ivory  21 boxes  version 2  on s2

    Messages: 36 sent, 0 dropped, 0 repeated

    """
  expect_report(input, stdout)
}

test "a change to a lot that wasn't chosen doesn't outdate an order" with scenarios {
  input = """
    lot A ivory 10 on s1
    lot B ivory 30 on s2
    order bath ivory B:25 at 1000
    order hall ivory 8 confirmed 2000
    """
  stdout = """
    Failures
      none

    Outcomes
      bath  committed
      hall  committed

    One at a time
      1.  bath  takes B:25
      2.  hall  takes A:8

    Final stock
      A  ivory  2 boxes  version 1  on s1
      B  ivory  5 boxes  version 1  on s2

    Messages: 10 sent, 0 dropped, 0 repeated

    """
  expect_report(input, stdout)
}

test "the example of orders by shade ends as its comments say" with scenarios {
  stdout = """
    Failures
      none

    Outcomes
      bath     committed
      hall     committed
      porch    committed  on try 2
      terrace  committed
      yard     rejected   short: the ivory lots have only 2 boxes

    One at a time
      1.  bath     takes A:5 B:1
      2.  hall     takes C:7
      3.  porch    takes B:9 after bath
      4.  terrace  takes A:4 B:20 after bath porch

    Final stock
      A  ivory  1 box    version 2  on s1 s2
      B  ivory  0 boxes  version 3  on s2 s3
      C  ivory  1 box    version 1  on s3 s1

    Messages: 60 sent, 0 dropped, 0 repeated

    """
  expect_report(rush.utf8_lossy(), stdout)
}

test "an order that mixes the forms, or has no tries, exits with 2" with scenarios {
  form = "order NAME SHADE (LOT:BOXES... | BOXES) [at MS] [confirmed MS] [tries N] [until MS]"
  with_tool(() => {
    expect run_command("run -", input: "lot A ivory 10 on s1\norder hall ivory 3 A:2\n")
      == refused("line 2: expected {form}")
    input = "lot A ivory 10 on s1\norder bath ivory 2 tries 1000000\norder hall ivory 3 tries 0\n"
    expect run_command("run -", input: input)
      == refused("line 3: expected a number of tries from 1 to 1000000, and not 0")
  })
}

test "an order that's given up before it's confirmed takes nothing, and outdates no other"
    with scenarios {
  input = """
    lot A ivory 10 on s1 s2
    lot B ivory 10 on s3
    order hall ivory A:3 B:2 confirmed 6000 until 5000
    order porch ivory A:9 at 1000 confirmed 8000
    """
  stdout = """
    Failures
      none

    Outcomes
      hall   rejected   late: given up at 5000 ms
      porch  committed

    One at a time
      1.  porch  takes A:9

    Final stock
      A  ivory  1 box     version 1  on s1 s2
      B  ivory  10 boxes  version 0  on s3

    Messages: 10 sent, 0 dropped, 0 repeated

    """
  expect_report(input, stdout)
}

test "an until that isn't reached changes nothing" with scenarios {
  input = """
    lot A ivory 10 on s1
    lot B ivory 10 on s2
    order bath ivory B:4 at 1000 until 2000
    order hall ivory A:3 B:2 confirmed 5000 tries 2 until 9000
    order yard ivory 40 at 7000 until 1000000000000000
    """
  stdout = """
    Failures
      none

    Outcomes
      bath  committed
      hall  committed  on try 2
      yard  rejected   short: the ivory lots have only 11 boxes

    One at a time
      1.  bath  takes B:4
      2.  hall  takes A:3 B:2 after bath

    Final stock
      A  ivory  7 boxes  version 1  on s1
      B  ivory  4 boxes  version 2  on s2

    Messages: 24 sent, 0 dropped, 0 repeated

    """
  expect_report(input, stdout)
}

test "an order by shade is late whatever it read, even if it's confirmed just at its until"
    with scenarios {
  input = """
    lot A ivory 10 on s1
    lot B ivory 30 on s2
    order yard ivory 41 confirmed 3000 tries 4 until 2000
    order hall ivory 8 at 4000 confirmed 5000 until 5000
    order den ivory 8 at 6000 until 7000
    """
  stdout = """
    Failures
      none

    Outcomes
      yard  rejected   late: given up at 2000 ms
      hall  rejected   late: given up at 5000 ms
      den   committed

    One at a time
      1.  den  takes A:8

    Final stock
      A  ivory  2 boxes   version 1  on s1
      B  ivory  30 boxes  version 0  on s2

    Messages: 14 sent, 0 dropped, 0 repeated

    """
  expect_report(input, stdout)
}

test "an order is given up while its reads are on their way" with scenarios {
  input = """
    lot A ivory 10 on s1
    lot B ivory 30 on s2
    order hall ivory 8 at 1000 until 1001
    """
  stdout = """
    Failures
      none

    Outcomes
      hall  rejected  late: given up at 1001 ms

    One at a time
      none

    Final stock
      A  ivory  10 boxes  version 0  on s1
      B  ivory  30 boxes  version 0  on s2

    Messages: 4 sent, 0 dropped, 0 repeated

    """
  expect_report(input, stdout)
}

test "an order is given up on a later try, with tries left" with scenarios {
  input = """
    lot A ivory 10 on s1
    order bath ivory A:4 at 1000
    order hall ivory A:3 confirmed 2000 tries 5 until 2025
    """
  stdout = """
    Failures
      none

    Outcomes
      bath  committed
      hall  rejected   late: given up at 2025 ms, on try 2

    One at a time
      1.  bath  takes A:4

    Final stock
      A  ivory  6 boxes  version 1  on s1

    Messages: 10 sent, 0 dropped, 0 repeated

    """
  expect_report(input, stdout)
}

test "the example of deadlines ends as its comments say" with scenarios {
  stdout = """
    Failures
      none

    Outcomes
      bath   committed
      hall   rejected   late: given up at 5000 ms
      porch  rejected   late: given up at 7001 ms
      den    committed

    One at a time
      1.  bath  takes A:4
      2.  den   takes B:8

    Final stock
      A  ivory  6 boxes  version 1  on s1 s2
      B  ivory  2 boxes  version 1  on s2 s3

    Messages: 20 sent, 0 dropped, 0 repeated

    """
  expect_report(quotes.utf8_lossy(), stdout)
}

test "an until that's too early or too large exits with 2" with scenarios {
  early = """
    lot A ivory 10 on s1
    order bath ivory 2 at 500 until 501
    order hall ivory 3 at 500 until 500
    """
  large = """
    lot A ivory 10 on s1
    order bath ivory A:2 until 1000000000000000
    order hall ivory A:3 until 1000000000000001
    """
  with_tool(() => {
    expect run_command("run -", input: early)
      == refused("line 3: an order's until must be later than its at")
    expect run_command("run -", input: large)
      == refused("line 3: expected milliseconds from 0 to 10^15, and not 1000000000000001")
  })
}

// The nodes' rules never fail the audit, so this stands in for main, and spoils a run that's sound.
fn main_with_bug(bug: Bug) -> u8 {
  text = """
    lot A ivory 9 on s1 s2
    lot B ivory 9 on s2 s3
    order x ivory A:1 B:2
    order y ivory B:3 at 1000
    """
  parsed = plan.parse(text) catch _ { panic("the plan is valid") }
  var ended = simulate_plan(parsed, RunOptions { drop: 0, trace: false })
  match bug {
    :half_taken => ended.copies[0] = List.filled(2, parsed.lots[0].opening)
    :tail_behind => ended.copies[1][1] = parsed.lots[1].opening
    :rejected_but_taken => overrule(edit ended.outcomes[1], :rejected(LotId(1), :wrong_shade))
    :first_is_lost => overrule(edit ended.outcomes[0], :rejected(LotId(1), :wrong_shade))
    :each_comes_first => overrule(edit ended.outcomes[0], committed_after([OrderId(1)]))
  }

  conclude(parsed, ended)
}

fn overrule(edit outcome: Outcome, take wrong: Verdict) {
  if edit outcome is :decided(_, verdict) { verdict = wrong }
}

table Bug            | violation: Str {
  half_taken         | "stock_differs(0)"
  tail_behind        | "stock_differs(1)"
  rejected_but_taken | "stock_differs(1)"
  first_is_lost      | "cannot_replay(1)"
  each_comes_first   | "cycle"
}

test "a run that breaks the rules exits with 1, and prints no report" with scenarios {
  bug = each(Bug.all)
  scenarios.run(() => main_with_bug(bug), autostart: false, () => {
    stderr = "tiles: a bug has broken the rules: {bug.violation}\n"
    expect run_command("") == CommandResult { exit_code: 1, stderr }
  })
}

test "invent refuses a shape that can't be run" with scenarios {
  with_tool(() => {
    expect run_command("invent --replicas 6").stderr.contains("can't be more than --servers")
    expect run_command("invent --replicas 1").stderr.contains("wouldn't survive --failures")
    expect run_command("invent --replicas 1 --failures 0 --orders 0").exit_code == 0
  })
}
