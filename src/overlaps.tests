import random

fn positions_of(runs: [Run]) -> List<Int> {
  runs.flat_map(run => List.filled_by(Int(run.last - run.first) + 1, i => run.first + i))
}

fn overlap(one: [Int], other: [Int]) -> Bool {
  0 < one.count(position => other.has(position)) < min(one.size, other.size)
}

// Returns the indexes of the sets that a series of overlaps leads to.
fn connected(start: [Int], sets: [List<Int>]) -> List<Rank> {
  var found = List<Rank>()
  for _ in sets {
    for index, set in sets {
      if overlap(start, set) or found.any(other => overlap(sets[other], set)) {
        found.push_unique(Rank(index))
      }
    }
  }

  found.sorted()
}

test "each search finds just the admitted groups that overlaps lead to" (seed: u64) {
  var rng = random.new(seed), runs = List<Run>()
  for _ in 0..1 + rng.below(10) {
    (one, other) = (u32(rng.below(12)), u32(rng.below(12)))
    runs.push_unique(Run { first: min(one, other), last: max(one, other) })
  }

  var overlaps = Overlaps(12, runs.map(run => some(run)))
  for rank in 0..runs.size {
    overlaps.admit(Rank(rank))
    edges = rng.sample(List.filled_by(13, i => u32(i)), 4).sorted()
    split = [
      Run { first: edges[0], last: edges[1] - 1 },
      Run { first: edges[2], last: edges[3] - 1 },
    ]
    overlaps.search_from(split)
    overlaps.find(1)
    expect overlaps.found.size <= 1
    overlaps.find(runs.size)
    admitted = runs[..rank + 1].map(run => positions_of([run]))
    expect overlaps.found.sorted() == connected(positions_of(split), admitted)
  }
}

test "of groups with the same fields, only the first is found" {
  run = Run { first: 0, last: 1 }
  var overlaps = Overlaps(3, [run, none, run])
  overlaps.admit(0)
  overlaps.admit(2)
  overlaps.search_from([Run { first: 0, last: 0 }, Run { first: 2, last: 2 }])
  overlaps.find(9)
  expect overlaps.found == [0]
}

test "a search crosses a crowd of groups in long steps" {
  windows = List.filled_by(900, first => some(Run { first: u32(first), last: u32(first + 100) }))
  var overlaps = Overlaps(1000, windows)
  for rank in 0..windows.size { overlaps.admit(Rank(rank)) }
  overlaps.search_from([Run { first: 0, last: 0 }, Run { first: 999, last: 999 }])
  overlaps.find(32)
  expect overlaps.found.any(rank => 400 <= rank < 500)
}
