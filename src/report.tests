// What the real main reports of whole plans. Each test shows the rows that it's about, and compares
// the whole report with a file in test/reports/.
import server/scenarios
import ./main { calm, output_of, rows_of, showroom }

const first: Str = embed "../examples/first.plan"
const rush: Str = embed "../examples/rush.plan"
const quotes: Str = embed "../examples/quotes.plan"
const saved_reports = embed "../test/reports/"

// The report has these rows, in this order, and is byte for byte the one that's saved as `name`.
pub fn expect_report(report: Str, name: Str, rows: [Text]) {
  expect rows_of(report).filter(row => rows.has(row)) == rows

  (_, saved) = saved_reports.first_where(((file, _)) => file == "{name}.txt")
    else panic("no report is saved under that name")
  expect report == saved.utf8_lossy()
}

// ---- The examples

test "the example that README.md begins with prints what's shown there" with scenarios {
  report = output_of(first, options: "")
  expect_report(report, "first", [
    "terrace rejected short: B has only 20 boxes",
    "hall rejected outdated: it read B at version 1, and found 2",
    "2. porch takes B:5 after kitchen",
    "Messages: 45 sent, 4 dropped, 1 repeated",
  ])
}

test "the showroom prints its outcomes, their sequence and the stock" with scenarios {
  report = output_of(showroom)
  expect_report(report, "showroom", [
    "s1 failed at 50 ms replaced by s1#2 at 350 ms",
    "terrace rejected short: C has only 12 boxes",
    "stairs rejected wrong shade: D is slate",
    "hall rejected outdated: it read B at version 1, and found 2",
    "3. porch takes B:5 C:2 after kitchen",
    "A ivory 30 boxes version 1 on s2 s1#2",
  ])
}

test "the example of orders by shade ends as its comments say" with scenarios {
  report = output_of(rush)
  expect_report(report, "rush", [
    "porch committed on try 2",
    "2. hall takes C:7",
    "3. porch takes B:9 after bath",
    "4. terrace takes A:4 B:20 after bath porch",
  ])
}

test "the example of deadlines ends as its comments say" with scenarios {
  report = output_of(quotes)
  expect_report(report, "quotes", [
    "bath committed",
    "hall rejected late: given up at 5000 ms",
    "porch rejected late: given up at 7001 ms",
    "den committed",
  ])
}

// ---- How a plan is written

test "a plan may start with a byte-order mark, and have no orders" with scenarios {
  report = output_of("\u{feff}lot Å blå 1 on s1", options: "")
  expect_report(report, "no-orders", ["Å blå 1 box version 0 on s1"])
}

test "a comment starts at the start of a word, and may have anything in it" with scenarios {
  input = "\u{feff}#stock on rack#1\n"
    + "lot A ivory 10 on s1 s\u{200c}2\t#pasted:\u{a0}spare\u{200b}\n"
    + "lot B ivory 5 on s1 # see rack#2\n"
    + "  ## orders\n"
    + "order\thall ivory A:3 B:2 at 1000 #B:1\n"
  report = output_of(input)
  expect_report(report, "comments", [
    "1. hall takes A:3 B:2",
    "A ivory 7 boxes version 1 on s1 s\u{200c}2",
    "B ivory 3 boxes version 1 on s1",
  ])
}

test "a shade may have a colon if some lot has it, and needn't be any lot's otherwise"
    with scenarios {
  input = """
    lot A ivory 10 on s1
    order hall ral:9001 4 at 1000
    lot B ral:9001 9 on s1 s2
    order bath ral:9001 B:2 at 2000
    order den ral:9001 A:1 at 3000
    order yard blue 5 at 4000
    """
  report = output_of(input)
  expect_report(report, "shade-with-colon", [
    "hall committed",
    "bath committed",
    "den rejected wrong shade: A is ivory",
    "yard rejected short: the blue lots have only 0 boxes",
  ])
}

test "lines may end in any way, and only a reason or the stock groups its digits" with scenarios {
  input = "lot A ivory 2500 on s1\rlot B ivory 1200 on s2\r\n"
    + "order hall\u{c}ivory A:1000\r"
    + "order yard ivory B:1201 at 1000\n"
    + "order den ivory 2701 at 2000"
  report = output_of(input)
  expect_report(report, "line-ends", [
    "yard rejected short: B has only 1,200 boxes",
    "den rejected short: the ivory lots have only 2,700 boxes",
    "1. hall takes A:1000",
    "A ivory 1,500 boxes version 1 on s1",
  ])
}

// ---- Rejections and failures

test "a reason comes from the first lot that refuses: its shade, then its version, then its count"
    with scenarios {
  input = """
    lot A ivory 10 on s1 s2
    lot D slate 10 on s3
    order bath ivory A:10 at 1000
    order cellar slate D:9 at 2000
    order hall ivory D:5 A:1 confirmed 3000
    order stairs ivory D:5 confirmed 4000
    order den slate D:5 confirmed 5000
    order yard ivory 12 confirmed 6000 tries 5
    """
  report = output_of(input)
  expect_report(report, "which-reason", [
    "hall rejected outdated: it read A at version 0, and found 1",
    "stairs rejected wrong shade: D is slate",
    "den rejected outdated: it read D at version 0, and found 1",
    "yard rejected short: the ivory lots have only 10 boxes",
  ])
}

test "a failure is put off while it would destroy a lot's last copy" with scenarios {
  input = """
    lot A ivory 10 on s1 s2
    order bath ivory A:4
    fail s1 at 1000
    fail s2 at 1000
    order hall ivory A:5 at 5000
    """
  report = output_of(input)
  expect_report(report, "failure-put-off", [
    "s1 failed at 1000 ms replaced by s1#2 at 1300 ms",
    "s2 failed at 1400 ms replaced by s2#2 at 1700 ms",
    "A ivory 1 box version 2 on s1#2 s2#2",
  ])
}

// ---- Trying again

test "an order that's outdated at its second lot commits on its next try" with scenarios {
  input = """
    lot A ivory 10 on s1
    lot B ivory 10 on s2
    order bath ivory B:4 at 1000
    order hall ivory A:3 B:2 confirmed 5000 tries 2
    """
  report = output_of(input)
  expect_report(report, "second-try", [
    "hall committed on try 2",
    "2. hall takes A:3 B:2 after bath",
  ])
}

test "--tries is for the orders that don't give their own, and only the outdated try again"
    with scenarios {
  input = """
    lot A ivory 10 on s1
    lot D slate 10 on s2
    order bath ivory A:6 at 1000
    order hall ivory A:5 confirmed 2000
    order porch ivory A:1 confirmed 3000 tries 1
    order stairs ivory D:1 at 4000
    order den ivory A:4 confirmed 5000
    """
  report = output_of(input, "{calm} --tries 3")
  expect_report(report, "default-tries", [
    "hall rejected short: A has only 4 boxes, on try 2",
    "porch rejected outdated: it read A at version 0, and found 1",
    "stairs rejected wrong shade: D is slate",
    "den committed on try 2",
  ])
}

// ---- Ordering by shade

test "an order by shade takes from the smallest lot that has enough, and the first of equals"
    with scenarios {
  input = """
    lot A ivory 50 on s1
    lot B ivory 20 on s2 s3
    lot C ivory 20 on s4
    lot D slate 15 on s5
    order kitchen ivory 15
    order hall ivory 5 at 1000
    """
  report = output_of(input)
  expect_report(report, "smallest-lot", [
    "1. kitchen takes B:15",
    "2. hall takes B:5 after kitchen",
  ])
}

test "an order by shade empties the largest lots, wherever they're listed, or is short"
    with scenarios {
  input = """
    lot A ivory 10 on s1
    lot B ivory 30 on s2
    lot C ivory 8 on s3
    order terrace ivory 65
    order hall ivory 14 at 1000
    order pool teal 1 at 2000
    lot D ivory 30 on s4
    """
  report = output_of(input, "{calm} --tries 5")
  expect_report(report, "largest-lots", [
    "hall rejected short: the ivory lots have only 13 boxes",
    "pool rejected short: the teal lots have only 0 boxes",
    "1. terrace takes B:30 C:5 D:30",
  ])
}

test "an order by shade chooses again on each try" with scenarios {
  input = """
    lot A ivory 10 on s1
    lot B ivory 30 on s2
    order bath ivory A:5 B:1 at 1000
    order hall ivory 8 confirmed 2000 tries 2
    order porch ivory 3 confirmed 3000
    order yard ivory 27 confirmed 4000 tries 9
    """
  report = output_of(input)
  expect_report(report, "chooses-again", [
    "hall committed on try 2",
    "porch rejected outdated: it read A at version 0, and found 1",
    "yard rejected short: the ivory lots have only 26 boxes, on try 2",
    "2. hall takes B:8 after bath",
  ])
}

test "a change to a lot that wasn't chosen doesn't outdate an order" with scenarios {
  input = """
    lot A ivory 10 on s1
    lot B ivory 30 on s2
    order bath ivory B:25 at 1000
    order hall ivory 8 confirmed 2000
    """
  report = output_of(input)
  expect_report(report, "unchosen-lot", [
    "1. bath takes B:25",
    "2. hall takes A:8",
  ])
}

// ---- Giving up

test "an until that isn't reached changes nothing" with scenarios {
  input = """
    lot A ivory 10 on s1
    lot B ivory 10 on s2
    order bath ivory B:4 at 1000 until 2000
    order hall ivory A:3 B:2 confirmed 5000 tries 2 until 9000
    order yard ivory 40 at 7000 until 1000000000000000
    """
  report = output_of(input)
  expect_report(report, "until-not-reached", [
    "bath committed",
    "hall committed on try 2",
    "yard rejected short: the ivory lots have only 11 boxes",
  ])
}

test "an order is given up while its reads are on their way" with scenarios {
  input = """
    lot A ivory 10 on s1
    lot B ivory 30 on s2
    order hall ivory 8 at 1000 until 1001
    """
  report = output_of(input)
  expect_report(report, "late-while-reading", ["hall rejected late: given up at 1001 ms"])
}

test "an order that's given up before it's confirmed takes nothing, and outdates no other"
    with scenarios {
  input = """
    lot A ivory 10 on s1 s2
    lot B ivory 10 on s3
    order hall ivory A:3 B:2 confirmed 6000 until 5000
    order porch ivory A:9 at 1000 confirmed 8000
    """
  report = output_of(input)
  expect_report(report, "late-unconfirmed", [
    "hall rejected late: given up at 5000 ms",
    "1. porch takes A:9",
  ])
}

test "an order by shade is late whatever it read, even if it's confirmed just at its until"
    with scenarios {
  input = """
    lot A ivory 10 on s1
    lot B ivory 30 on s2
    order yard ivory 41 confirmed 3000 tries 4 until 2000
    order hall ivory 8 at 4000 confirmed 5000 until 5000
    order den ivory 8 at 6000 until 7000
    """
  report = output_of(input)
  expect_report(report, "late-by-shade", [
    "yard rejected late: given up at 2000 ms",
    "hall rejected late: given up at 5000 ms",
    "den committed",
  ])
}

test "an order is given up on a later try, with tries left" with scenarios {
  input = """
    lot A ivory 10 on s1
    order bath ivory A:4 at 1000
    order hall ivory A:3 confirmed 2000 tries 5 until 2025
    """
  report = output_of(input)
  expect_report(report, "late-on-second-try", ["hall rejected late: given up at 2025 ms, on try 2"])
}

test "a try that's under way at its until commits, or else is late" with scenarios {
  input = """
    lot A ivory 10 on s1 s2
    lot B ivory 10 on s3
    order hall ivory A:3 confirmed 1000 until 1001
    order yard ivory A:3 B:11 at 1500 confirmed 2000 until 2001
    """
  report = output_of(input)
  expect_report(report, "under-way-at-until", [
    "hall committed",
    "yard rejected late: given up at 2001 ms",
  ])
}
