// Slow, obvious answers for the tests to compare with. They use none of the program's code.
import random
import ./record { Field }

// Returns every ordering of the numbers from 0 up to `count`.
pub fn all_orders(count: Int) -> List<List<u32>> {
  if count == 0 { return [[]] }
  all_orders(count - 1).flat_map(shorter => List.filled_by(count, at => {
    var order = copy shorter
    order.insert(at, u32(count - 1))
    order
  }))
}

pub fn is_together(order: [u32], members: [u32]) -> Bool {
  first = order.find_where(item => members.has(item)) else return true
  order[first..first + members.size].all(item => members.has(item))
}

// Returns the numbers below `count`, except one.
pub fn all_but(count: Int, left_out: u32) -> List<u32> {
  List.filled_by(count, item => u32(item)).filter(item => item != left_out)
}

// Returns where the last field ends, if they're placed in this order.
pub fn end_of(fields: [Field], order: [u32]) -> Int {
  var end = 0
  for id in order { end = end.round_up(fields[id].align) + fields[id].size }
  end
}

// Returns sets of the numbers below `count`, each in ascending order. Most are consecutive in one
// hidden order, since sets that are wholly random conflict before they can build a deep tree.
pub fn random_sets(
  edit rng: random.Rng,
  count: Int,
  set_count: Int,
  max_size: Int = Int.max_value(),
) -> List<List<u32>> {
  var hidden = List.filled_by(count, item => u32(item))
  rng.shuffle(edit hidden)
  longest = min(2 + rng.below(count), max_size)
  List.filled_by(set_count, _ => {
    size = min(2 + rng.below(longest - 1), count)
    start = rng.below(count - size + 1)
    var set = copy hidden[start..start + size]
    match rng.below(8) {
      0 => set = rng.sample(hidden, size)
      1 => set.push_unique(hidden[rng.below(count)])
      2 => if size > 1 { _ = set.remove(rng.below(size)) }
      else => {}
    }

    set.sorted()
  })
}

// Returns which sets are kept, when each is kept unless the kept ones before it rule it out, and
// every order that keeps those together.
pub fn keep_by_rank(count: Int, sets: [List<u32>]) -> (List<Bool>, List<List<u32>>) {
  var is_kept = List<Bool>(), orders = all_orders(count)
  for set in sets {
    narrowed = orders.filter(order => is_together(order, set))
    is_kept.push(not narrowed.is_empty())
    if not narrowed.is_empty() { orders = narrowed }
  }

  (is_kept, orders)
}

// Whether some order keeps every set together, for more items than can be tried in every order.
//
// If a set has b and c but not a, then a is before b just when it's before c. By McConnell's
// theorem, an order exists unless such steps link "a is before b" to "b is before a".
pub fn has_order(count: Int, sets: [List<u32>]) -> Bool {
  var links = List.filled_by(count * count, pair => pair)
  for set in sets {
    for a in 0..count {
      if set.has(u32(a)) { continue }
      for b in set {
        link(edit links, a * count + b, a * count + set[0])
        link(edit links, Int(b) * count + a, Int(set[0]) * count + a)
      }
    }
  }

  for a in 0..count {
    for b in 0..a {
      if last_link(edit links, a * count + b) == last_link(edit links, b * count + a) {
        return false
      }
    }
  }

  true
}

// Checks that no order keeps the set together with all its rivals, and that one does if any one
// rival is dropped.
pub fn expect_conflict_with_none_to_spare(count: Int, set: List<u32>, rivals: [List<u32>]) {
  sets = rivals.list() + [set]
  expect not has_order(count, sets)
  for dropped in 0..rivals.size {
    expect has_order(count, sets[..dropped].list() + sets[dropped + 1..])
  }
}

fn link(edit links: List<Int>, one: Int, other: Int) {
  (from, to) = (last_link(edit links, one), last_link(edit links, other))
  links[from] = to
}

fn last_link(edit links: List<Int>, start: Int) -> Int {
  var at = start
  while links[at] != at {
    links[at] = links[links[at]]
    at = links[at]
  }

  at
}

test "the two ways to tell whether an order exists agree" (seed: u64) {
  var rng = random.new(seed)
  sets = random_sets(edit rng, 6, 1 + rng.below(8))
  expect has_order(6, sets) == keep_by_rank(6, sets).0.all(is_kept => is_kept)
}
