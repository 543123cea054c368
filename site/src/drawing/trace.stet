// A row's instances, laid over each other on the pitch. However many thousands there are, they only
// use a few hundred arcs, so each of those is drawn once.
import ../rules/combination { Combination }
import ../rules/possession { Shirt }

// `repeats` is how many times its instance had already played this pass, which makes it bow
// further.
pub data Trace { from: Shirt, to: Shirt, repeats: Int, is_scoring: Bool }

// How many of the instances run along each trace.
pub fn traces_of(instances: [Combination]) -> Map<Trace, Int> {
  var traces = Map<Trace, Int>()
  for instance in instances {
    shirts = instance.shirts
    for i in 1..shirts.size {
      (from, to) = (shirts[i - 1], shirts[i])
      var repeats = 0
      for earlier in 1..i {
        if shirts[earlier - 1] == from and shirts[earlier] == to { repeats += 1 }
      }

      traces.get_or_insert(Trace { from, to, repeats, is_scoring: instance.ending.is_shot }, 0) += 1
    }
  }

  traces
}

// The opacity of so many lines on top of each other.
pub fn Trace.opacity(self, layers: F64) -> F64 {
  1.0 - (if @is_scoring { 0.4 } else { 0.6 }).pow(layers)
}

test "instances share a trace if they have the same pass and outcome" {
  play = Combination {
    possession: 0,
    start: 0,
    shirts: [4, 8, 4, 8],
    passes_after: 0,
    ending: :goal,
  }

  traces = traces_of([
    copy play,
    Combination { ..play, ending: :shot },
    Combination { ..play, ending: :loss },
  ])
  expect traces.map((it, times) => "{it.from}>{it.to} {it.repeats} {it.is_scoring} ×{times}") == [
    "4>8 0 true ×2", "8>4 0 true ×2", "4>8 1 true ×2", "4>8 0 false ×1", "8>4 0 false ×1",
    "4>8 1 false ×1",
  ]
}
