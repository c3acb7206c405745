import random
import ./brute_force { end_of }
import ./orderings { Orderings }
import ./record { FieldSize }

// Returns where the last field ends, given each field's size and alignment.
fn arranged_end(sizes: [(Int, Int)], sets: [List<u32>]) -> Int {
  fields = sizes.map(((size, align)) => Field {
    name: "f",
    size: FieldSize(size),
    align: Alignment(align),
  })

  var orderings = Orderings(fields.size)
  for set in sets { expect orderings.keep_together(set) }
  end_of(fields, arrange(orderings.tree, fields))
}

test "small fields fill the gap after an over-aligned one" {
  expect arranged_end([(1, 8), (8, 8), (1, 8), (4, 4), (2, 2), (1, 1)], []) == 17
}

test "a chain is turned round if that saves padding" {
  expect arranged_end([(1, 1), (2, 2), (8, 8)], [[0, 1], [1, 2]]) == 11
  expect arranged_end([(8, 8), (2, 2), (1, 1)], [[0, 1], [1, 2]]) == 11
}

test "a group is arranged to suit where it starts" {
  expect arranged_end([(8, 8), (4, 4), (8, 8), (4, 4)], [[0, 1], [2, 3]]) == 24
}

test "ordinary fields with no groups need no padding between them" (seed: u64) {
  var rng = random.new(seed)
  sizes = List.filled_by(200, _ => {
    align = 1 << rng.below(10)
    (align * (1 + rng.below(100)), align)
  })

  expect arranged_end(sizes, []) == sizes.sum(((size, _)) => size)
}
