// The command as a user meets it: its input, its refusals and its exit codes. These tests run the
// real main on a simulated machine. So do report.tests, timeline.tests and replay.tests, by the
// helpers here.
import server/scenarios { CommandResult, run_command }
import ./clerk { Outcome }
import ./helpers { committed_after }
import ./orders { LotId, OrderId, Verdict }

pub const showroom: Str = embed "../examples/showroom.plan"

// The options for a network that loses and repeats nothing.
pub const calm = "--drop 0 --repeat 0"

// Runs the command on a new machine, whose only file is showroom.plan.
pub fn tiles(arguments: Str, input: [u8] = []) -> CommandResult {
  var ended = CommandResult {}
  scenarios.run(main, autostart: false, () => {
    scenarios.write_file("showroom.plan", showroom)
    ended = run_command(arguments, input)
  })

  ended
}

// Runs a plan, which has to succeed, and returns what's printed.
pub fn output_of(input: Str, options: Str = calm) -> Text {
  ended = tiles("run - {options}", input)
  expect ended.exit_code == 0 and ended.stderr == ""
  ended.stdout
}

// The lines, without the spaces that line up their columns.
pub fn rows_of(output: Str) -> List<Text> {
  output.lines().map(line => line.words().list().join(" "))
}

fn expect_refusal(input: [u8], message: Str, file: Str = "-") {
  expect tiles("run {file}", input) == CommandResult { exit_code: 2, stderr: "tiles: {message}\n" }
}

// ---- Files and options

test "a plan is read from a file, or from standard input" with scenarios {
  expect tiles("run showroom.plan {calm}") == CommandResult { stdout: output_of(showroom) }
}

test "a plan that's missing, or isn't UTF-8, exits with 2" with scenarios {
  expect_refusal("", "\"x\": no such file or folder", file: "x")
  expect_refusal([u8(0xff)], "the plan isn't UTF-8")
}

test "an option that's out of range exits with 2" with scenarios {
  option = each("--drop 100", "--tries 0", "--tries -1", "--tries 1000001", "--tries many")
  expect tiles("run showroom.plan {option}").exit_code == 2
}

test "invent makes up the same plan from the same seed" with scenarios {
  shape = "--lots 6 --orders 4 --servers 3 --replicas 2 --failures 1"
  stdout = """
    lot L1 ivory 12 on s1 s2
    lot L2 ivory 15 on s2 s3
    lot L3 ivory 12 on s3 s1
    lot L4 ivory 15 on s1 s2
    lot L5 ivory 15 on s2 s3
    lot L6 slate 13 on s3 s1
    order o1 ivory L4:7 at 149
    order o2 ivory L5:7 at 392
    order o3 slate L6:7 at 544
    order o4 ivory L3:1 L4:5 at 637
    fail s2 at 428

    """
  expect tiles("invent --seed 2 {shape}") == CommandResult { stdout }
}

test "invent refuses a shape that can't be run" with scenarios {
  expect tiles("invent --replicas 6").stderr.contains("can't be more than --servers")
  expect tiles("invent --replicas 1").stderr.contains("wouldn't survive --failures")
  expect tiles("invent --replicas 1 --failures 0 --orders 0").exit_code == 0
}

// ---- Mistakes in a plan

const order_form =
  "order NAME SHADE (LOT:BOXES... | BOXES) [at MS] [confirmed MS] [tries N] [until MS]"

test "a # inside a word exits with 2" with scenarios {
  expect_refusal(
    "# two racks\nlot A ivory 10 on rack#1 rack#2\norder hall ivory A:1\n",
    "line 2: a # can only start a comment, and can't be inside rack#1",
  )
  expect_refusal(
    "lot A ivory 10 on s1\nlot B ivory 10 on s2\norder hall ivory A:1#x B:2\n",
    "line 3: a # can only start a comment, and can't be inside A:1#x",
  )
}

test "a pasted space exits with 2, and so does a second byte-order mark" with scenarios {
  (input, line_number, code) = each(
    ("lot A ivory\u{a0} 10 on s1\norder hall ivory A:1\n", 1, "U+00A0"),
    ("lot A ivory 10 on s1\norder hall ivory\u{200b} A:1\n", 2, "U+200B"),
    ("\u{feff}\u{feff}lot A ivory 10 on s1\n", 1, "U+FEFF"),
  )
  expect_refusal(input, "line {line_number}: {code} is invisible, and can only be in a comment")
}

test "a lot whose only replica is on a server that fails exits with 2" with scenarios {
  expect_refusal(
    "lot A ivory 10 on s1 s2\nfail s2 at 50\nlot B ivory 5 on s2\n",
    "line 3: s2 can't both fail and hold a lot's only replica",
  )
}

test "an order for a lot that no earlier line has exits with 2" with scenarios {
  expect_refusal("\norder x ivory A:1", "line 2: no earlier line has a lot A")
}

test "an order whose shade was forgotten exits with 2" with scenarios {
  lots = "lot A ivory 10 on s1\nlot B ivory 10 on s2\n"
  (orders, line_number) = each(
    ("order hall A:2 B:1\n", 3),
    ("order bath ivory A:1\n\norder hall A:2 5 at 1000\nlot C ivory 4 on s1\n", 5),
  )
  message = "order hall seems to lack its shade, since no lot has the shade A:2"
  expect_refusal(lots + orders, "line {line_number}: {message}")
}

test "any other mistake is reported before a forgotten shade, even on a later line" with scenarios {
  expect_refusal(
    "lot A ivory 10 on s1\norder hall A:2 5\norder den ivory A:1 until 900 tries 2\n",
    "line 3: expected {order_form}",
  )
}

test "an order that mixes the forms, or has no tries, exits with 2" with scenarios {
  expect_refusal("lot A ivory 10 on s1\norder hall ivory 3 A:2\n", "line 2: expected {order_form}")
  expect_refusal(
    "lot A ivory 10 on s1\norder bath ivory 2 tries 1000000\norder hall ivory 3 tries 0\n",
    "line 3: expected a number of tries from 1 to 1000000, and not 0",
  )
}

test "an until that's too early or too large exits with 2" with scenarios {
  early = """
    lot A ivory 10 on s1
    order bath ivory 2 at 500 until 501
    order hall ivory 3 at 500 until 500
    """
  expect_refusal(early, "line 3: an order's until must be later than its at")

  large = """
    lot A ivory 10 on s1
    order bath ivory A:2 until 1000000000000000
    order hall ivory A:3 until 1000000000000001
    """
  expect_refusal(large, "line 3: expected milliseconds from 0 to 10^15, and not 1000000000000001")
}

// ---- A run that fails its audit

// The nodes' rules never fail the audit, so this stands in for main, and spoils a run that's sound.
fn main_with_bug(bug: Bug) -> u8 {
  text = """
    lot A ivory 9 on s1 s2
    lot B ivory 9 on s2 s3
    order x ivory A:1 B:2
    order y ivory B:3 at 1000
    """
  parsed = plan.parse(text) catch _ { panic("the plan is valid") }
  var ended = simulate_plan(parsed, RunOptions { drop: 0, trace: false })
  match bug {
    :half_taken => ended.copies[0] = List.filled(2, parsed.lots[0].opening)
    :tail_behind => ended.copies[1][1] = parsed.lots[1].opening
    :rejected_but_taken => overrule(edit ended.outcomes[1], :rejected(LotId(1), :wrong_shade))
    :first_is_lost => overrule(edit ended.outcomes[0], :rejected(LotId(1), :wrong_shade))
    :each_comes_first => overrule(edit ended.outcomes[0], committed_after([OrderId(1)]))
  }

  conclude(parsed, ended)
}

fn overrule(edit outcome: Outcome, take wrong: Verdict) {
  if edit outcome is :decided(_, verdict) { verdict = wrong }
}

table Bug            | violation: Str {
  half_taken         | "stock_differs(0)"
  tail_behind        | "stock_differs(1)"
  rejected_but_taken | "stock_differs(1)"
  first_is_lost      | "cannot_replay(1)"
  each_comes_first   | "cycle"
}

test "a run that breaks the rules exits with 1, and prints no report" with scenarios {
  bug = each(Bug.all)
  scenarios.run(() => main_with_bug(bug), autostart: false, () => {
    stderr = "tiles: a bug has broken the rules: {bug.violation}\n"
    expect run_command("") == CommandResult { exit_code: 1, stderr }
  })
}
