import ./helpers { first_try }
import ./orders { LotId }

fn short(has: Int) -> Verdict { :rejected(LotId(0), :short(has)) }

type Step = put(id: u8, has: u8) | freeze | fork | switch

test "verdicts and their copies each remember just what a Map would" (steps: List<Step>) {
  var one = (Verdicts.new(), Map<TryId, Verdict>()), other = copy one
  for step in steps {
    match step {
      :put(id, has) => {
        one.0.put(first_try(id), short(has))
        one.1[first_try(id)] = short(has)
      }
      :freeze => one.0.freeze()
      :fork => other = copy one
      :switch => swap(edit one, edit other)
    }
  }

  for id in 0..256 {
    expect one.0.get(first_try(id)) == one.1.get(first_try(id))
    expect other.0.get(first_try(id)) == other.1.get(first_try(id))
  }
}

fn Verdicts.shared_layers(self) -> Int {
  if @older is some(older) { 1 + older.shared_layers() } else { 0 }
}

test "there are only a few layers, however often the verdicts are frozen" {
  gap = each(1, 7, 1000)
  var verdicts = Verdicts.new()
  for id in 0..30_000 {
    verdicts.put(first_try(id), short(id))
    if id % gap == 0 { verdicts.freeze() }
    expect verdicts.shared_layers() <= 5
  }

  for id in 0..30_000 { expect verdicts.get(first_try(id)) == short(id) }
}
