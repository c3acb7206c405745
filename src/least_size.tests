// The true least size of a record that's too large to try in every order. It uses none of the
// program's code, and no tree.
import random
import ./brute_force { end_of, has_order, keep_by_rank, random_sets }
import ./record { Field }
import ./samples { paged_record, random_fields }

// A set of up to 126 fields, with a bit for each.
type Mask = i128

fn mask_of(ids: [u32]) -> Mask { ids.sum(id => Mask(1) << id) }

// Whether these fields may follow the placed ones. A set that has been begun has to be finished.
fn may_follow(placed: Mask, next: Mask, sets: [Mask]) -> Bool {
  placed & next == 0
    and sets.all(set => set & next != 0 or set & placed == 0 or set & placed == set)
}

// Returns the soonest that the last field can end, with the sets together and any first field
// first. It finds that for every selection of the fields, so it suits up to about 16.
pub fn least_end(fields: [Field], sets: [List<u32>], first: u32? = none) -> Int {
  masks = sets.map(set => mask_of(set))
  var ends: List<Int?> = List.filled(1 << fields.size, none)
  ends[0] = 0
  for placed in 0..ends.size {
    start = ends[placed] else continue
    for id, field in fields {
      if not may_follow(placed, 1 << id, masks) { continue }
      if placed == 0 and first is some(wanted) and id != wanted { continue }
      end = start.round_up(field.align) + field.size
      next = placed | (1 << id)
      ends[next] = min(ends[next] else end, end)
    }
  }

  ends[ends.size - 1] else panic("the sets have an order")
}

pub fn least_size(fields: [Field], sets: [List<u32>], first: u32? = none) -> Int {
  least_end(fields, sets, first).round_up(largest_align(fields))
}

fn largest_align(fields: [Field]) -> Int { fields.map(field => field.align).max() else 1 }

// Fields that have to stay together. For each start below the record's alignment, it has the fewest
// bytes that they can take, with their padding.
type Block { fields: Mask, lengths: List<Int> }

// Whether the fields can fit in `size` bytes, with the sets together and any first field first. It
// suits many more fields, if their alignments are small and the sets are short.
pub fn can_fit(fields: [Field], sets: [List<u32>], size: Int, first: u32? = none) -> Bool {
  leader = first.map(id => mask_of([id])) else 0
  align = largest_align(fields)
  masks = sets.map(set => mask_of(set))
  var blocks = List.filled_by(fields.size, id => Block {
    fields: Mask(1) << id,
    lengths: List.filled_by(align, start => {
      start.round_up(fields[id].align) + fields[id].size - start
    }),
  })

  // A cluster inside another has the smaller mask, so it becomes a block first.
  for cluster in masks.map(set => cluster_of(set, masks)).sorted() {
    inside = blocks.filter(block => block.fields & cluster != 0)
    lengths = List.filled_by(align, start => {
      least_length(inside, masks, leader & cluster, start, limit: Int.max_value())
        else panic("the sets have an order")
    })

    blocks.retain(block => block.fields & cluster == 0)
    blocks.push(Block { fields: cluster, lengths })
  }

  least_length(blocks, masks, leader, 0, limit: size - size % align) is not none
}

// Adds overlapping sets to this one until there are no more. All that has to stay together.
fn cluster_of(set: Mask, sets: [Mask]) -> Mask {
  overlapping = sets.first_where(other => {
    common = set & other
    common != 0 and common != set and common != other
  })

  if overlapping is some(other) { cluster_of(set | other, sets) } else { set }
}

// Returns the fewest bytes that the blocks can take from `start`, or none if that's over the limit.
// The first block has to have the leader's field, if it has one.
fn least_length(blocks: [Block], sets: [Mask], leader: Mask, start: Int, limit: Int) -> Int? {
  // The padding that each block has beyond its least, by its start.
  shortest = blocks.map(block => block.lengths.min() else panic("a block has a length"))
  wastes =
    List.filled_by(blocks.size, at => blocks[at].lengths.map(length => length - shortest[at]))
  align = wastes[0].size

  // Swapping two blocks that are alike changes no padding, so each waits for the earlier ones.
  kinds = List.filled_by(blocks.size, at => {
    own = blocks[at].fields
    (
      wastes[at],
      shortest[at] % align,
      own & leader,
      sets.filter(set => set & own == own and set != own),
    )
  })

  var earlier_alike = List.filled(blocks.size, Mask(0))
  for at in 0..blocks.size {
    for earlier in 0..at {
      if kinds[earlier] == kinds[at] { earlier_alike[at] |= blocks[earlier].fields }
    }
  }

  // For each selection of so many blocks, its soonest end and its waste.
  var selections = Map.of_pairs([(Mask(0), (start, 0))])
  spare = limit - shortest.sum()
  for _ in blocks {
    var longer = Map<Mask, (Int, Int)>()
    for placed, (end, waste) in selections {
      for at, block in blocks {
        if earlier_alike[at] & ~placed != 0 or not may_follow(placed, block.fields, sets) {
          continue
        }

        if placed == 0 and block.fields & leader != leader { continue }
        reached = (end + block.lengths[end % align], waste + wastes[at][end % align])
        if reached.1 > spare { continue }
        edit best = longer.get_or_insert(placed | block.fields, reached)
        if reached < best { best = reached }
      }
    }

    selections = longer
  }

  (try selections.values().first()).0 - start
}

// Returns the least size of a record with no groups that begins with field 0, if field 1 has the
// largest alignment and the rest are scalars and arrays. Any selection of those fits, by ascending
// alignment, in as many bytes as it has before a multiple of field 1's.
pub fn least_paged_size(fields: [Field]) -> Int {
  page_size = fields[1].align
  var can_end_at = List.filled_by(page_size, end => end == fields[0].size % page_size)
  for field in fields[2..] {
    can_end_at = List.filled_by(page_size, end => {
      can_end_at[end] or can_end_at[(end - field.size).floor_mod(page_size)]
    })
  }

  var gap = 0
  while not can_end_at[(-gap).floor_mod(page_size)] { gap += 1 }
  (fields.sum(field => field.size) + gap).round_up(page_size)
}

fn kept_sets(count: Int, sets: [List<u32>]) -> List<List<u32>> {
  var kept = List<List<u32>>()
  for set in sets {
    if has_order(count, kept + [set]) { kept.push(set) }
  }

  kept
}

test "the least size is the one that trying every order finds" (seed: u64) {
  var rng = random.new(seed)
  count = 1 + rng.below(6)
  fields = random_fields(edit rng, count, 16)
  sets = random_sets(edit rng, count, rng.below(5))
  (_, orders) = keep_by_rank(count, sets)
  sizes = orders.map(order => end_of(fields, order).round_up(largest_align(fields)))
  expect least_size(fields, kept_sets(count, sets)) == sizes.min()
}

test "fields fit in their least size, and in no less" (seed: u64) {
  var rng = random.new(seed)
  count = 1 + rng.below(12)
  fields = random_fields(edit rng, count, 1 << rng.below(5))
  sets = kept_sets(count, random_sets(edit rng, count, rng.below(8)))
  least = least_size(fields, sets)
  expect can_fit(fields, sets, least) and not can_fit(fields, sets, least - 1)
}

test "with a first field, both searches agree with trying every order" (seed: u64) {
  var rng = random.new(seed)
  count = 1 + rng.below(7)
  fields = random_fields(edit rng, count, 16)
  sets = kept_sets(count, random_sets(edit rng, count, rng.below(5)))
  (_, orders) = keep_by_rank(count, sets)
  first = orders[rng.below(orders.size)][0]
  ends = orders.filter(order => order[0] == first).map(order => end_of(fields, order))
  least = least_size(fields, sets, first)
  expect least == ends.min()?.round_up(largest_align(fields))
  expect can_fit(fields, sets, least, first) and not can_fit(fields, sets, least - 1, first)
}

test "40 pairs of a byte and a word fit in 24 bytes for each two pairs" {
  fields = List.filled_by(80, id => {
    if id % 2 == 0 {
      Field { name: "f", size: 1, align: 1 }
    } else {
      Field { name: "f", size: 8, align: 8 }
    }
  })

  sets = List.filled_by(40, pair => [u32(2 * pair), u32(2 * pair + 1)].list())
  expect can_fit(fields, sets, 480) and not can_fit(fields, sets, 479)
}

test "adding up the fields before a page gives the same least size as the search" (seed: u64) {
  var rng = random.new(seed)
  fields = paged_record(edit rng, 64 << rng.below(4)).fields.first_items(3 + rng.below(9)).list()
  expect least_paged_size(fields) == least_size(fields, [], first: 0)
}
