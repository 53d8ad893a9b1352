import ./network { DropPercent }
import ./orders { Verdict }

const lots = """
  lot A ivory 10 on s1 s2
  lot B ivory 10 on s2 s3
  lot C ivory 10 on s3 s1

  """

fn run_text(orders: Str, seed: Int, drop: DropPercent = 30) -> Run {
  run(plan.parse(lots + orders), Conditions { seed, drop, repeat: 20 }, (_, _) => {})
}

fn Run.verdicts(self) -> List<Verdict> { @outcomes.map(outcome => outcome.verdict) }
fn Run.boxes(self) -> List<List<Int>> { @copies.map(copies => copies.map(lot => lot.boxes)) }

test "orders that are far apart get the same outcomes, whatever is lost" (seed: Int) {
  ended = run_text(
    """
      order first ivory A:4 C:1
      order stale ivory B:1 C:1 confirmed 300000
      order large ivory A:6 B:11 at 100000
      order second ivory A:6 C:2 at 200000
      """,
    seed,
  )
  verdicts = ended.verdicts()
  expect verdicts[0] == :committed([])
  expect verdicts[1] is :rejected(lot, :outdated(_, 2)) and lot == LotId(2)
  expect verdicts[2] == :rejected(LotId(1), :short(10))
  expect verdicts[3] == :committed([OrderId(0)])
  expect ended.boxes() == [[0, 0], [10, 10], [7, 7]]
}

test "of three orders that overlap in a ring and go at once, exactly one commits" (seed: Int) {
  ended = run_text(
    """
      order ab ivory A:1 B:1 confirmed 100000
      order bc ivory B:1 C:1 confirmed 100000
      order ca ivory C:1 A:1 confirmed 100000
      """,
    seed,
  )
  expect ended.verdicts().count(verdict => verdict is :committed(_)) == 1
  expect ended.boxes().sorted() == [[9, 9], [9, 9], [10, 10]]
}

test "an order gets through a network that drops nearly everything" {
  expect run_text("order x ivory A:1 B:2", 1, drop: 95).boxes() == [[9, 9], [8, 8], [10, 10]]
}

test "a seed repeats its run" (seed: Int) {
  orders = "order x ivory A:1 B:2\norder y ivory B:2 C:3"
  expect run_text(orders, seed) == run_text(orders, seed)
}

test "servers that are all told to fail at once take turns, and no lot is lost" (seed: Int) {
  failures = "fail s1 at 30\nfail s2 at 30\nfail s3 at 30\nfail s1 at 30"
  ended = run_text("order x ivory A:1 B:2 C:3\n{failures}", seed)
  expect ended.verdicts() == [:committed([])]
  expect ended.boxes() == [[9, 9], [8, 8], [7, 7]]
  expect ended.failures.size == 4 and ended.failures.count(failure => failure.at == 30) == 1
  expect ended.chains.all(chain => chain.all(server => server.generation > 1))
}
