// What the real main prints with --trace.
import server/scenarios
import ./main { calm, output_of, rows_of, showroom }
import ./report { expect_report }

fn trace_of(input: Str, network: Str = calm) -> Text { output_of(input, "{network} --trace") }

test "--trace shows an order going out, losing its server, and coming back" with scenarios {
  input = """
    lot A ivory 9 on s1 s2
    lot B ivory 9 on s3
    order x ivory A:1
    order y ivory A:2 B:3 at 1000
    fail s2 at 1030
    """
  expected = [
    "    13 ms  x's clerk -> s2: read A",
    "    22 ms  s2 -> x's clerk: A is at version 0",
    "  1030 ms  s2 fails",
    "  1031 ms  y's clerk -> s1: check y on A (dropped)",
    "  1215 ms  y's clerk -> s1: check y on A",
    "  1233 ms  s1 -> s2: check y on A after x (nobody there)",
    "  1330 ms  s2#2 replaces s2",
    "  1336 ms  the keeper -> s1: use roster 1",
    "  1336 ms  s2#2 -> s1: send a copy of A",
    "  1337 ms  s1 -> the keeper: using roster 1",
    "  1342 ms  s1 -> s2#2: copy of A at version 1",
    "  1355 ms  s2#2 -> s3: check y on B after x",
    "  1356 ms  s3 -> s2#2: commit y on A",
    "  1374 ms  s2#2 -> s1: commit y on A",
    "  1392 ms  s1 -> y's clerk: committed",
  ]
  lossy = "--seed 3 --repeat 0"
  traced = trace_of(input, lossy)
  (events, report) = traced.cut_text("\n\n")
  expect events.lines().filter(line => expected.has(line)) == expected
  expect report == output_of(input, lossy)
}

test "--trace shows a dropped message being resent, and a repeated one arriving again"
    with scenarios {
  input = """
    lot A ivory 9 on s1 s2
    lot B ivory 4 on s3
    order bath ivory A:1
    order hall ivory 11 at 1000
    fail s2 at 1030
    """
  traced = trace_of(input, "--seed 3 --drop 20 --repeat 20")
  expect_report(traced, "lossy-trace", [
    "1330 ms the keeper -> hall's clerk: use roster 1 (dropped)",
    "1351 ms s1 -> the keeper: using roster 1",
    "1538 ms the keeper -> hall's clerk: use roster 1",
    "2120 ms s1 -> the keeper: using roster 1",
  ])
}

test "--trace shows a rejection on its way back" with scenarios {
  traced = trace_of(showroom, "--drop 0")
  expect traced.contains("s1#2 -> s2: reject terrace on A\n")
  expect traced.contains("s2 -> terrace's clerk: rejected\n")
}

test "--trace gives the try's number from the second on" with scenarios {
  input = """
    lot A ivory 9 on s1 s2
    order x ivory A:1 at 100
    order y ivory A:2 confirmed 1000 tries 2
    """
  expect trace_of(input).lines().filter_map(line => line.cut_text(" ms  ").1).last_items(8) == [
    "y's clerk -> s1: check y on A",
    "s1 -> y's clerk: rejected",
    "y's clerk -> s2: read A, on try 2",
    "s2 -> y's clerk: A is at version 1, on try 2",
    "y's clerk -> s1: check y on A, on try 2",
    "s1 -> s2: check y on A after x, on try 2",
    "s2 -> s1: commit y on A, on try 2",
    "s1 -> y's clerk: committed, on try 2",
  ]
}

test "--trace shows the counts that an order by shade reads" with scenarios {
  traced = trace_of("lot A ivory 1 on s1\norder x ivory 2", "--drop 0")
  expect traced.contains("s1 -> x's clerk: A is at version 0 with 1 box\n")
  expect traced.contains("x  rejected  short: the ivory lots have only 1 box\n")
}

test "--trace shows a clerk giving up, before all else in that millisecond" with scenarios {
  input = """
    lot A ivory 10 on s1
    lot B ivory 10 on s2 s3
    fail s2 at 2025
    order bath ivory A:4 at 1000 until 2000
    order hall ivory A:3 confirmed 2000 tries 5 until 2025
    """
  expect rows_of(trace_of(input))
      .filter(row => row.starts_with("2025 ") or row.contains("gives up"))
    == ["2025 ms hall's clerk gives up, on try 2", "2025 ms s2 fails"]
}

test "--trace shows which clerks have to wait for a verdict as they give up" with scenarios {
  input = """
    lot A ivory 10 on s1 s2
    lot B ivory 10 on s3
    order hall ivory A:3 confirmed 1000 until 1001
    order yard ivory A:3 B:11 at 1500 confirmed 2000 until 2001
    """
  expected: List<Text> = [
    "1001 ms hall's clerk gives up unless its try commits",
    "2001 ms yard's clerk gives up unless its try commits",
    "hall committed",
    "yard rejected late: given up at 2001 ms",
    "1. hall takes A:3",
    "A ivory 7 boxes version 1 on s1 s2",
    "B ivory 10 boxes version 0 on s3",
  ]
  expect rows_of(trace_of(input)).filter(row => expected.has(row)) == expected
}
