// The verdicts that a replica remembers. There's one for every try that its lot has ever seen, so
// they're kept in layers, which a replacement's copy shares with the original.
import ./orders { TryId, Verdict }

// Each shared layer is over this many times the size of the next newer one. So a lookup goes
// through just a few, and a verdict is seldom moved to another.
const layer_ratio = 8

pub type Verdicts { newest: Map<TryId, Verdict> = Map(), older: Frozen<Verdicts>? = none }

pub fn Verdicts.new() -> Verdicts {
  claim result.as_map().is_empty()

  Verdicts {}
}

pub spec fn Verdicts.as_map(self) -> SpecMap<TryId, Verdict> {
  newest = SpecMap.of(@newest)
  if @older is some(older) { older.as_map().union(newest) } else { newest }
}

pub fn Verdicts.get(self, id: TryId) -> read Verdict? {
  claim result == @as_map().get(id)

  if @newest.get(id) is some(verdict) { return verdict }
  (try @older).get(id)
}

pub fn Verdicts.put(edit self, id: TryId, take verdict: Verdict) {
  claim @as_map().get(id) == verdict
  claim every other: TryId {
    other == id or @as_map().get(other) == (old self).as_map().get(other)
  }

  @newest[id] = verdict
}

// Moves the newest verdicts into a shared layer. Until the next `put`, a copy then costs next to
// nothing.
pub fn Verdicts.freeze(edit self) {
  claim every id: TryId { @as_map().get(id) == (old self).as_map().get(id) }

  if @newest.is_empty() { return }
  var layer = replace(edit self, Verdicts {})
  while layer.older is some(older) and older.newest.size <= layer_ratio * layer.newest.size {
    layer = Verdicts { newest: merge(copy older.newest, layer.newest), older: older.older }
  }

  @older = Frozen.of(layer)
}

fn merge(take older: Map<TryId, Verdict>, newer: Map<TryId, Verdict>) -> Map<TryId, Verdict> {
  claim every id: TryId { result.get(id) == (newer.get(id) else (old older).get(id)) }

  for id, verdict in newer { older[id] = verdict }
  older
}
