// These tests run the real main on a simulated machine.
import server/scenarios { CommandResult, run_command }

const showroom: [u8] = embed "../examples/showroom.plan"

fn with_tool(scene: fn()) {
  scenarios.run(main, autostart: false, () => {
    scenarios.write_file("showroom.plan", showroom)
    scene()
  })
}

fn refused(message: Str) -> CommandResult {
  CommandResult { exit_code: 2, stderr: "tiles: {message}\n" }
}

test "the example prints its outcomes, their sequence and the stock" with scenarios {
  stdout = """
    Failures
      s1  failed at 50 ms    replaced by s1#2 at 350 ms
      s4  failed at 6040 ms  replaced by s4#2 at 6340 ms

    Outcomes
      kitchen  committed
      cellar   committed
      terrace  rejected   short: C has only 12 boxes
      stairs   rejected   wrong shade: D is slate
      hall     rejected   outdated: it read B at version 1, and found 2
      porch    committed

    One at a time
      1.  kitchen  takes A:10 B:5
      2.  cellar   takes D:30
      3.  porch    takes B:5 C:2 after kitchen

    Final stock
      A  ivory  30 boxes  version 1  on s2 s1#2
      B  ivory  15 boxes  version 2  on s3 s1#2
      C  ivory  10 boxes  version 1  on s2 s4#2
      D  slate  0 boxes   version 1  on s3 s4#2

    Messages: 87 sent, 0 dropped, 0 repeated

    """
  with_tool(() => {
    expect run_command("run showroom.plan --drop 0 --repeat 0") == CommandResult { stdout }
  })
}

test "a plan can come from standard input, with a byte-order mark and no orders" with scenarios {
  stdout = "Failures\n  none\n\nOutcomes\n  none\n\nOne at a time\n  none\n\n"
    + "Final stock\n  Å  blå  1 box  version 0  on s1\n\n"
    + "Messages: 0 sent, 0 dropped, 0 repeated\n"
  with_tool(() => {
    expect run_command("run -", input: "\u{feff}lot Å blå 1 on s1") == CommandResult { stdout }
  })
}

test "bad input exits with 2" with scenarios {
  with_tool(() => {
    expect run_command("run x") == refused("\"x\": no such file or folder")
    expect run_command("run -", input: "\norder x ivory A:1")
      == refused("line 2: no earlier line has a lot A")
    scenarios.write_file("binary", [u8(0xff)])
    expect run_command("run binary") == refused("the plan isn't UTF-8")
    expect run_command("run showroom.plan --drop 100").exit_code == 2
  })
}

test "--trace shows an order going out, losing its server, and coming back" with scenarios {
  input = "lot A ivory 9 on s1 s2\nlot B ivory 9 on s3\n"
    + "order x ivory A:1\norder y ivory A:2 B:3 at 1000\nfail s2 at 1030"
  expected = [
    "    13 ms  x's clerk -> s2: read A",
    "    22 ms  s2 -> x's clerk: A is at version 0",
    "  1030 ms  s2 fails",
    "  1031 ms  y's clerk -> s1: check y on A (dropped)",
    "  1215 ms  y's clerk -> s1: check y on A",
    "  1233 ms  s1 -> s2: check y on A after x (nobody there)",
    "  1330 ms  s2#2 replaces s2",
    "  1336 ms  the keeper -> s1: use roster 1",
    "  1336 ms  s2#2 -> s1: send a copy of A",
    "  1337 ms  s1 -> the keeper: using roster 1",
    "  1342 ms  s1 -> s2#2: copy of A at version 1",
    "  1355 ms  s2#2 -> s3: check y on B after x",
    "  1356 ms  s3 -> s2#2: commit y on A",
    "  1374 ms  s2#2 -> s1: commit y on A",
    "  1392 ms  s1 -> y's clerk: committed",
  ]
  with_tool(() => {
    traced = run_command("run - --seed 3 --repeat 0 --trace", input: input).stdout
    (events, report) = traced.cut_text("\n\n")
    expect events.lines().filter(line => expected.has(line)) == expected
    expect report == run_command("run - --seed 3 --repeat 0", input: input).stdout
  })
}
