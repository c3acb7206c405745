// Slow, obvious answers for the tests to compare with. They use none of the program's code.
import random

// Returns every ordering of the numbers from 0 up to `count`.
pub fn all_orders(count: Int) -> List<List<u32>> {
  if count == 0 { return [[]] }
  all_orders(count - 1).flat_map(shorter => List.filled_by(count, at => {
    var order = copy shorter
    order.insert(at, u32(count - 1))
    order
  }))
}

pub fn is_together(order: [u32], members: [u32]) -> Bool {
  first = order.find_where(item => members.has(item)) else return true
  order[first..first + members.size].all(item => members.has(item))
}

// Returns sets of the numbers below `count`, each in ascending order. Most are consecutive in one
// hidden order, since sets that are wholly random conflict before they can build a deep tree.
pub fn random_sets(edit rng: random.Rng, count: Int, set_count: Int) -> List<List<u32>> {
  var hidden = List.filled_by(count, item => u32(item))
  rng.shuffle(edit hidden)
  longest = 2 + rng.below(count)
  List.filled_by(set_count, _ => {
    size = min(2 + rng.below(longest - 1), count)
    start = rng.below(count - size + 1)
    var set = copy hidden[start..start + size]
    match rng.below(8) {
      0 => set = rng.sample(hidden, size)
      1 => set.push_unique(hidden[rng.below(count)])
      2 => if size > 1 { _ = set.remove(rng.below(size)) }
      else => {}
    }

    set.sorted()
  })
}
