// The true least size of a record that's too large to try in every order. It uses none of the
// program's code, and no tree.
import random
import ./brute_force { end_of, keep_by_rank, random_sets }
import ./record { Field }
import ./samples { random_fields }

// A set of up to 126 fields, with a bit for each.
type Mask = i128

fn mask_of(ids: [u32]) -> Mask { ids.sum(id => Mask(1) << id) }

// Whether these fields may follow the placed ones. A set that has been begun has to be finished.
fn may_follow(placed: Mask, next: Mask, sets: [Mask]) -> Bool {
  placed & next == 0
    and sets.all(set => set & next != 0 or set & placed == 0 or set & placed == set)
}

// Returns the least size that keeps the sets together. It finds the soonest end for every selection
// of the fields, so it suits up to about 16.
pub fn least_size(fields: [Field], sets: [List<u32>]) -> Int {
  masks = sets.map(set => mask_of(set))
  var ends: List<Int?> = List.filled(1 << fields.size, none)
  ends[0] = 0
  for placed in 0..ends.size {
    start = ends[placed] else continue
    for id, field in fields {
      if not may_follow(placed, 1 << id, masks) { continue }
      end = start.round_up(field.align) + field.size
      next = placed | (1 << id)
      ends[next] = min(ends[next] else end, end)
    }
  }

  (ends[ends.size - 1] else panic("the sets have an order")).round_up(largest_align(fields))
}

fn largest_align(fields: [Field]) -> Int { fields.map(field => field.align).max() else 1 }

test "the least size is the one that trying every order finds" (seed: u64) {
  var rng = random.new(seed)
  count = 1 + rng.below(6)
  fields = random_fields(edit rng, count, 16)
  sets = random_sets(edit rng, count, rng.below(5))
  (is_kept, orders) = keep_by_rank(count, sets)
  var kept = List<List<u32>>()
  for rank, set in sets {
    if is_kept[rank] { kept.push(set) }
  }

  sizes = orders.map(order => end_of(fields, order).round_up(largest_align(fields)))
  expect least_size(fields, kept) == sizes.min()
}
