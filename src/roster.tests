const a = ServerId.first(0)
const b = ServerId.first(1)
const c = ServerId.first(2)

test "a replacement joins at the tail of just the chains that the failed server was on" {
  replaced = Roster.new([[a, b, c], [b, a], [b, c]]).replacing(a)
  expect replaced.chains == [[b, c, a.replacement()], [b, a.replacement()], [b, c]]
  expect replaced.lots_of(a.replacement()) == [LotId(0), LotId(1)]
  expect replaced.lots_of(a) == []
}

test "an announcement that was overtaken changes nothing" {
  first = Roster.new([[a, b]])
  latest = first.replacing(a).replacing(b)
  var known = Frozen.of(first)
  for announced in [latest, first.replacing(a)] { adopt(edit known, Frozen.of(announced)) }
  expect known.chains == latest.chains
}
