import random
import ./brute_force { all_but, end_of, keep_by_rank, random_sets }
import ./least_size { least_end }
import ./orderings { Orderings }
import ./record { FieldSize }
import ./samples { fields_of, random_fields }

// Returns where the last field ends, given each field's size and alignment.
fn arranged_end(sizes: [(Int, Int)], sets: [List<u32>]) -> Int {
  fields = fields_of(sizes)
  var orderings = Orderings(fields.size)
  for set in sets { expect orderings.keep_together(set) }
  end_of(fields, arrange(orderings.tree, fields).order)
}

test "small fields fill the gap after an over-aligned one" {
  expect arranged_end([(1, 8), (8, 8), (1, 8), (4, 4), (2, 2), (1, 1)], []) == 17
}

test "a chain is turned round if that saves padding" {
  expect arranged_end([(1, 1), (2, 2), (8, 8)], [[0, 1], [1, 2]]) == 11
  expect arranged_end([(8, 8), (2, 2), (1, 1)], [[0, 1], [1, 2]]) == 11
}

test "a group is arranged to suit where it starts" {
  expect arranged_end([(8, 8), (4, 4), (8, 8), (4, 4)], [[0, 1], [2, 3]]) == 24
}

test "ordinary fields with no groups need no padding between them" (seed: u64) {
  var rng = random.new(seed)
  sizes = List.filled_by(200, _ => {
    align = 1 << rng.below(10)
    (align * (1 + rng.below(100)), align)
  })

  expect arranged_end(sizes, []) == sizes.sum(((size, _)) => size)
}

test "an order that's called the best is, and up to a cache line a small one always is" (
  seed: u64,
) {
  var rng = random.new(seed)
  count = 1 + rng.below(7)
  largest_align = 1 << rng.below(11)
  fields = random_fields(edit rng, count, largest_align)
  sets = random_sets(edit rng, count, rng.below(5))
  var orderings = Orderings(count)
  for set in sets { _ = orderings.keep_together(set) }

  (_, orders) = keep_by_rank(count, sets)
  Arrangement { order, is_best } = arrange(orderings.tree, fields)
  expect orders.has(order)
  expect is_best or largest_align > 64
  if is_best {
    expect end_of(fields, order) == orders.map(other => end_of(fields, other)).min()
  }
}

test "sizes and alignments near the limit don't overflow" {
  half = 1 << 55
  expect arranged_end([(1, half), (half - 1, 1), (1, 1)], [[0, 1]]) == half + 1
}

test "a few fields are arranged exactly, even at the alignment of a page" {
  fields = fields_of([(4096, 4096), (1, 1), (4, 4), (4, 4096)])
  var orderings = Orderings(4)
  expect orderings.keep_together([0, 1, 2])
  Arrangement { order, is_best } = arrange(orderings.tree, fields)
  expect is_best and end_of(fields, order) == 4096 + 4096
}

test "up to 14 fields with alignments up to a cache line are always arranged exactly" (seed: u64) {
  var rng = random.new(seed), orderings = Orderings(14)
  fields = random_fields(edit rng, 14, 64)
  set = List.filled_by(2 + rng.below(12), id => u32(id))
  expect orderings.keep_together(set)
  Arrangement { order, is_best } = arrange(orderings.tree, fields)
  expect is_best and end_of(fields, order) == least_end(fields, [set])
}

// Rounding up the size would hide most misses of a byte or two, so this compares the ends.
test "14 fields in any groups end as soon as they can" (seed: u64) {
  var rng = random.new(seed), orderings = Orderings(14)
  fields = random_fields(edit rng, 14, 4 << rng.below(5))
  kept = random_sets(edit rng, 14, rng.below(4)).filter(set => orderings.keep_together(set))
  Arrangement { order, is_best } = arrange(orderings.tree, fields)
  expect is_best and end_of(fields, order) == least_end(fields, kept)
}

test "an order isn't called the best if some starts were skipped" {
  // The small fields can fill 128 different gaps before the one that starts a page.
  var fields = List.filled_by(8, id => Field { name: "f", size: FieldSize(1 << id), align: 1 })
  fields[7].align = 4096
  fields.push(Field { name: "outside", size: 1, align: 1 })
  var orderings = Orderings(9)
  expect orderings.keep_together(List.filled_by(8, id => u32(id)))
  expect not arrange(orderings.tree, fields).is_best
}

test "in a huge record, where more starts are skipped, an order that's called the best is" {
  // The small fields can fill whatever gap the outside one leaves, so no padding is needed.
  var fields = List.filled(20_000, Field { name: "line", size: 64, align: 64 })
  for id in 0..6 {
    fields[id] = Field { name: "small", size: FieldSize(1 << id), align: 1 }
  }

  fields[7] = Field { name: "outside", size: each(2, 41, 42, 63), align: 64 }
  var orderings = Orderings(fields.size)
  expect orderings.keep_together([0, 1, 2, 3, 4, 5, 6])
  Arrangement { order, is_best } = arrange(orderings.tree, fields)
  expect not is_best or end_of(fields, order) == fields.sum(field => field.size)
}

test "an order begins with the first field, and if it's called the best of those it is" (
  seed: u64,
) {
  var rng = random.new(seed)
  count = 1 + rng.below(7)
  largest_align = 1 << rng.below(11)
  fields = random_fields(edit rng, count, largest_align)
  sets = random_sets(edit rng, count, rng.below(5))
  (_, orders) = keep_by_rank(count, sets)
  first = orders[rng.below(orders.size)][0]
  var orderings = Orderings(count)
  for set in sets { _ = orderings.keep_together(set) }
  expect orderings.keep_together(all_but(count, first))

  allowed = orders.filter(order => order[0] == first)
  Arrangement { order, is_best } = arrange(orderings.tree, fields, first)
  expect allowed.has(order)
  expect is_best or largest_align > 64
  if is_best {
    expect end_of(fields, order) == allowed.map(other => end_of(fields, other)).min()
  }
}

test "no start is skipped after the first field, even at the alignment of a page" {
  // The small fields can fill the gap exactly, whichever of 127 the first field leaves.
  var fields = List.filled_by(8, id => Field { name: "f", size: FieldSize(1 << id), align: 1 })
  fields[7].align = 4096
  fields.push(Field { name: "first", size: FieldSize(4096 - each(1, 85, 127)), align: 1 })
  var orderings = Orderings(9)
  expect orderings.keep_together(all_but(9, 8))
  Arrangement { order, is_best } = arrange(orderings.tree, fields, first: 8)
  expect is_best and order[0] == 8 and end_of(fields, order) == fields.sum(field => field.size)
}
