import random
import ./brute_force {
  all_but, end_of, expect_conflict_with_none_to_spare, has_order, is_together, keep_by_rank,
}
import ./least_size { can_fit, least_paged_size, least_size }
import ./parse { parse }
import ./record { Alignment, Field, FieldId, FieldSize, Group, Rank }
import ./samples {
  jigsaw_record, kinds_in, ordinary_record, paged_record, random_fields, random_record, relisted,
  roomy_record, ungrouped, with_any_first, with_first,
}

fn whole_groups(record: Record, layout: Layout) -> List<Bool> {
  record.groups.map(group => layout.ranges(group.members).size == 1)
}

test "a small record agrees with trying every order" (seed: u64) {
  var rng = random.new(seed)
  field_count = 1 + rng.below(7)
  group_count = rng.below(9)
  record = random_record(edit rng, field_count, group_count)
  (is_kept, orders) = keep_by_rank(field_count, record.groups.map(group => group.members))
  Plan { layout, is_smallest, .. } = plan(record)
  expect whole_groups(record, layout) == is_kept

  align = record.fields.map(field => field.align).max() else 1
  expect is_smallest
  expect layout.size == orders.map(order => end_of(record.fields, order).round_up(align)).min()
}

fn whole_sets(record: Record, layout: Layout) -> List<List<FieldId>> {
  record.groups.map(group => group.members).filter(members => layout.ranges(members).size == 1)
}

test "8 to 14 fields with alignments up to 64 get the least size, and it's called that" (
  seed: u64,
) {
  var rng = random.new(seed)
  record = random_record(edit rng, min(8 + rng.below(10), 14), rng.below(9))
  Plan { layout, is_smallest, .. } = plan(record)
  expect is_smallest
  expect layout.size == least_size(record.fields, whole_sets(record, layout))
}

test "with larger alignments, a size that's called the least is" (seed: u64) {
  var rng = random.new(seed)
  field_count = 8 + rng.below(5)
  drawn = random_record(edit rng, field_count, rng.below(6))
  largest_align = 1 << (rng.choice([7, 8, 9, 12, 50]) else 0)
  record = Record { ..drawn, fields: random_fields(edit rng, field_count, largest_align) }
  Plan { layout, is_smallest, .. } = plan(record)
  least = least_size(record.fields, whole_sets(record, layout))
  expect if is_smallest { layout.size == least } else { layout.size >= least }
}

test "an ordinary record of 15 to 80 fields can't be smaller than a size that's called the least" (
  seed: u64,
) {
  var rng = random.new(seed)
  record = ordinary_record(edit rng, 15 + rng.below(66))
  Plan { layout, is_smallest, .. } = plan(record)
  if is_smallest {
    expect not can_fit(record.fields, whole_sets(record, layout), layout.size - 1)
  }
}

// Without this, the test above could pass by seldom checking anything that isn't proved.
test "most ordinary records are called the least, and many of those have a lot of padding" {
  var rng = random.new(1), least_count = 0, padded_count = 0
  for _ in 0..100 {
    record = ordinary_record(edit rng, 15 + rng.below(66))
    Plan { layout, is_smallest, .. } = plan(record)
    if not is_smallest { continue }
    least_count += 1
    if layout.size - record.field_bytes() >= layout.align { padded_count += 1 }
  }

  expect least_count >= 90 and padded_count >= 50
}

fn expect_least_only_without_padding(record: Record) {
  Plan { layout, outcomes, is_smallest } = plan(record)
  expect outcomes.all(outcome => outcome.ranges.size == 1)
  expect is_smallest == (layout.size == record.fields.sum(field => field.size))
}

test "where some order needs no padding, no other size is called the least" (seed: u64) {
  var rng = random.new(seed)
  field_count = 15 + rng.below(66)
  expect_least_only_without_padding(jigsaw_record(edit rng, field_count, 4 << rng.below(8)))
}

test "that holds in a record so large that its nodes are arranged for fewer starts" {
  var rng = random.new(1)
  expect_least_only_without_padding(jigsaw_record(edit rng, 20_000, 64))
}

test "in a larger record, a group is split just when the kept ones above it rule it out" (
  seed: u64,
) {
  var rng = random.new(seed)
  field_count = 8 + rng.below(25)
  record = random_record(edit rng, field_count, 30)
  var kept = List<List<u32>>()
  for rank, is_whole in whole_groups(record, plan(record).layout) {
    members = record.groups[rank].members
    expect is_whole == has_order(field_count, kept + [members])
    if is_whole { kept.push(members) }
  }
}

test "the listed order stays, unless another is smaller or keeps another group whole" {
  fields = "field a 1 1\nfield b 4 4\nfield c 4 4\n"
  expect plan(parse(fields + "group g a b")).layout.order == [0, 1, 2]
  expect plan(parse(fields + "group g a c")).layout.order != [0, 1, 2]
  expect plan(parse(fields + "field d 1 1")).layout.size == 12
}

test "a good order, with any two neighbors swapped, is only changed for a better one" (seed: u64) {
  var rng = random.new(seed)
  field_count = 2 + rng.below(40)
  drawn = random_record(edit rng, field_count, rng.below(6))
  var order = copy plan(drawn).layout.order
  at = rng.below(field_count - 1)
  order.swap(at, at + 1)

  record = relisted(drawn, order)
  layout = plan(record).layout
  listed = List.filled_by(field_count, id => FieldId(id))
  listed_size = end_of(record.fields, listed).round_up(layout.align)
  if whole_sets(record, layout).all(members => is_together(listed, members)) {
    expect layout.size <= listed_size
    expect (layout.order == listed) == (layout.size == listed_size)
  } else {
    expect layout.order != listed
  }
}

test "a record that was packed by hand doesn't grow, though it's too large to search" {
  // Each 64-byte line is cut into a field that has to start it, and two more.
  var rng = random.new(1), kinds = List<(Int, Int)>()
  for _ in 0..100 {
    (first, second) = (1 + rng.below(30), 1 + rng.below(30))
    kinds.extend([(first, 64), (second, 1), (64 - first - second, 1)])
  }

  Plan { layout, is_smallest, .. } = plan(ungrouped(kinds))
  expect layout.size == 6400 and is_smallest
}

test "counters with cache lines of their own share them with the other fields" {
  // Each list has the sizes of the fields with one alignment.
  sizes_by_align: List<(Int, List<Int>)> = [
    (64, [8, 4, 2, 1]),
    (8, [80, 48, 40, 24, 8, 8, 8]),
    (4, [40, 16, 4, 4]),
    (2, [32, 16, 2, 2, 2, 2, 2]),
    (1, [13, 4, 1, 1]),
  ]
  kinds = sizes_by_align.flat_map(((align, sizes)) => sizes.map(size => (size, align)))
  Plan { layout, is_smallest, .. } = plan(ungrouped(kinds))
  expect layout.size == 384 and is_smallest
}

test "fields that easily fit in the gaps after over-aligned ones don't enlarge the record" (
  seed: u64,
) {
  var rng = random.new(seed)
  line_count = 2 + rng.below(40)
  line_size = 64 << rng.below(7)
  expect plan(roomy_record(edit rng, line_count, line_size)).layout.size == line_count * line_size
}

test "they don't when there are thousands of gaps, either" {
  var rng = random.new(1)
  line_size = each(64, 4096)
  expect plan(roomy_record(edit rng, 2000, line_size)).layout.size == 2000 * line_size
}

test "a size that isn't known to be the least isn't called that" {
  var rng = random.new(1)
  fields = random_fields(edit rng, 200, 4096)
  expect not plan(Record { fields, groups: [] }).is_smallest
}

test "a conflicting set has only kept groups of higher rank, and needs each one" (seed: u64) {
  var rng = random.new(seed)
  field_count = 3 + rng.below(20)
  record = random_record(edit rng, field_count, 25)
  outcomes = plan(record).outcomes
  for rank, outcome in outcomes {
    expect (outcome.conflict is none) == (outcome.ranges.size == 1)
    conflict = outcome.conflict else continue
    rivals = conflict.rivals
    expect rivals.all(rival => rival < rank and outcomes[rival].ranges.size == 1)
    sets = rivals.map(rival => record.groups[rival].members)
    expect_conflict_with_none_to_spare(field_count, record.groups[rank].members, sets)
  }
}

// Returns the rivals of the last group, which has to be the only one that's split.
fn last_rivals(field_count: Int, sets: [List<Int>]) -> List<Rank> {
  fields = List.filled(field_count, Field { name: "f", size: 1, align: 1 })
  groups = sets.map(set => Group { name: "g", members: set.map(id => FieldId(id)).sorted() })
  outcomes = plan(Record { fields, groups }).outcomes
  expect outcomes.count(outcome => outcome.conflict is not none) == 1
  outcomes[sets.size - 1].conflict?.rivals else []
}

fn numbers(from: Int, to: Int) -> List<Int> { List.filled_by(to - from, i => from + i) }

test "each of Tucker's five smallest conflicts is found whole, whichever group ranks last" {
  n = each(3, 4, 40)
  path = numbers(1, n).map(id => [id - 1, id].list())
  families: List<List<List<Int>>> = [
    path + [[0, n - 1]],
    path + [numbers(0, n - 1) + [n], numbers(1, n + 1)],
    path + [numbers(1, n - 1) + [n]],
    [[0, 1], [2, 3], [4, 5], [1, 3, 5]],
    [[0, 1], [2, 3], [0, 1, 2, 3], [0, 3, 4]],
  ]
  for sets in families {
    for last in 0..sets.size {
      ranked = sets[last + 1..].list() + sets[..last + 1]
      expect last_rivals(n + 3, ranked).size == sets.size - 1
    }
  }
}

test "a short conflict is preferred to a long one" {
  path = numbers(1, 41).map(id => [id - 1, id].list())
  expect last_rivals(41, path + [numbers(0, 21), numbers(20, 41), [0, 40]]) == [40, 41]
}

test "a small record with a first field agrees with trying every order" (seed: u64) {
  var rng = random.new(seed)
  field_count = 1 + rng.below(7)
  record = random_record(edit rng, field_count, rng.below(7))
  (is_kept, orders) = keep_by_rank(field_count, record.groups.map(group => group.members))
  for first in 0..field_count {
    allowed = orders.filter(order => order[0] == first)
    if allowed.is_empty() {
      expect plan(with_first(record, first)) fails first_field.Blocked { .. }
      continue
    }

    Plan { layout, is_smallest, .. } = plan(with_first(record, first))
    expect layout.bytes[first].start == 0 and whole_groups(record, layout) == is_kept

    size_of = allowed.map(order => end_of(record.fields, order).round_up(layout.align))
    expect is_smallest and layout.size == size_of.min()
    if allowed.find_where(order => order.is_sorted()) is some(listed) {
      expect (layout.order == allowed[listed]) == (layout.size == size_of[listed])
    }
  }
}

test "a first field keeps the same groups whole, or is refused for kept ones that are all needed" (
  seed: u64,
) {
  var rng = random.new(seed)
  field_count = 3 + rng.below(20)
  record = random_record(edit rng, field_count, rng.below(25))
  is_kept = whole_groups(record, plan(record).layout)
  first = rng.below(field_count)
  Plan { layout, .. } = plan(with_first(record, first)) catch blocked {
    expect blocked.rivals.all(rival => is_kept[rival])
    sets = blocked.rivals.map(rival => record.groups[rival].members)
    expect_conflict_with_none_to_spare(field_count, all_but(field_count, FieldId(first)), sets)
    return
  }

  expect layout.bytes[first].start == 0 and whole_groups(record, layout) == is_kept
}

test "the listed order only counts if it begins with the first field" {
  record = parse("field a 8 8\nfield b 4 4\nfield c 1 1\nfield d 2 2")
  expect plan(with_first(record, 0)).layout.order == [0, 1, 2, 3]
  expect plan(with_first(record, 2)).layout.order == [2, 3, 1, 0]
}

test "8 to 14 fields get the least size that begins with the first, and it's called that" (
  seed: u64,
) {
  var rng = random.new(seed)
  drawn = random_record(edit rng, min(8 + rng.below(10), 14), rng.below(9))
  record = with_any_first(edit rng, drawn)
  Plan { layout, is_smallest, .. } = plan(record)
  expect is_smallest
  expect layout.size == least_size(record.fields, whole_sets(record, layout), record.first?.field)
}

test "an ordinary record can't begin with its first field in less than what's called the least" (
  seed: u64,
) {
  var rng = random.new(seed)
  drawn = ordinary_record(edit rng, 15 + rng.below(66))
  record = with_any_first(edit rng, drawn)
  Plan { layout, is_smallest, .. } = plan(record)
  if is_smallest {
    sets = whole_sets(record, layout)
    expect not can_fit(record.fields, sets, layout.size - 1, record.first?.field)
  }
}

test "ordinary records are called the least about as often with a first field as without" {
  var rng = random.new(1), without_count = 0, with_count = 0
  for _ in 0..100 {
    record = ordinary_record(edit rng, 15 + rng.below(66))
    without_count += Int(plan(record).is_smallest)
    with_count += Int(plan(with_any_first(edit rng, record)).is_smallest)
  }

  expect with_count >= without_count - 2
}

// Puts first the field that begins the record's hidden order.
fn with_hidden_first(record: Record) -> Record {
  with_first(
    record,
    record.fields.find_where(field => field.name == "f0") else panic("there's an f0"),
  )
}

test "a hidden order with no padding is found about as often with a first field as without" {
  var rng = random.new(1), without_count = 0, with_count = 0
  for _ in 0..100 {
    field_count = 15 + rng.below(66)
    record = jigsaw_record(edit rng, field_count, 4 << rng.below(8))
    Plan { layout, is_smallest, .. } = plan(with_hidden_first(record))
    expect is_smallest == (layout.size == record.field_bytes())
    with_count += Int(is_smallest)
    without_count += Int(plan(record).is_smallest)
  }

  expect with_count >= without_count - 5
}

test "fields still fill the gaps after over-aligned ones, when one of those is first" (seed: u64) {
  var rng = random.new(seed)
  line_count = 2 + rng.below(40)
  line_size = 64 << rng.below(7)
  record = with_hidden_first(roomy_record(edit rng, line_count, line_size))
  expect plan(record).layout.size == line_count * line_size
}

// By ascending alignment, these have less padding than the record's alignment after any field.
test "scalars and arrays with no groups cost no bytes, whichever is first" (seed: u64) {
  var rng = random.new(seed)
  kinds = List.filled_by(15 + rng.below(200), _ => {
    align = 1 << rng.below(13)
    (align * (1 + rng.below(100)), align)
  })

  record = with_first(ungrouped(kinds), rng.below(kinds.size))
  Plan { layout, is_smallest, .. } = plan(record)
  expect is_smallest and layout.size == record.field_bytes().round_up(layout.align)
}

test "22 fields that begin with the fourth don't grow when it's named first" {
  record = ungrouped(kinds_in("""
    12/32 4/4 12/4 64/64 16/32 18/64 12/4 2/64 16/64 16/16 15/1
    13/1 15/32 13/64 2/2 7/4 17/1 48/16 10/2 32/32 32/64 8/4
    """))
  layout = plan(each(record, with_first(record, 3))).layout
  expect layout.size == 384 and layout.order[0] == 3
}

fn expect_no_growth_if_first_anyway(edit rng: random.Rng) {
  field_count = 20 + rng.below(30)
  var record = jigsaw_record(edit rng, field_count, 64 << rng.below(5))
  if rng.chance(0.5) { record.groups.clear() }
  free = plan(record).layout
  named = plan(with_first(record, free.order[0])).layout
  expect named.size <= free.size and named.order[0] == free.order[0]
  expect whole_groups(record, named) == whole_groups(record, free)
}

test "naming the field that a layout begins with never makes the record larger" (seed: u64) {
  var rng = random.new(seed)
  expect_no_growth_if_first_anyway(edit rng)
}

// Few records are tight enough to tempt it, so a handful of seeds could miss them.
test "that holds for a fixed run of 60 records" {
  set_time_limit(120s)
  var rng = random.new(1)
  for _ in 0..60 { expect_no_growth_if_first_anyway(edit rng) }
}

test "a link and three other fields fill the page before a page-aligned one" {
  record = ungrouped(kinds_in("""
    16/8 8/8 48/8 8/8 512/8 1/1 64/1 16/8 4/2 24/8 40/8 48/8 40/8 256/8
    4/1 24/2 256/4 40/8 8/4 128/8 512/8 16/8 2048/4096 4071/1
    """))
  Plan { layout, is_smallest, .. } = plan(with_first(record, 0))
  expect layout.size == 8192 and is_smallest and layout.order[0] == 0
}

test "scalars and arrays fill the gap between a first field and a page, if any of them can" (
  seed: u64,
) {
  var rng = random.new(seed)
  record = paged_record(edit rng, if rng.chance(0.5) { 4096 } else { 128 << rng.below(5) })
  expect plan(with_first(record, 0)).layout.size == least_paged_size(record.fields)
}

// Either of the two can come first, since whole pages can change places.
test "they also fill the gap between two fields that start pages, with no first line" (seed: u64) {
  var rng = random.new(seed), record = paged_record(edit rng, 4096)
  record.fields[0].align = 4096
  expect plan(record).layout.size <= least_paged_size(record.fields)
}

test "records that need no padding nearly always get none, with groups or larger pages too" {
  set_time_limit(120s)
  var rng = random.new(1), full_count = 0, missed_count = 0
  while full_count < 50 {
    var record = paged_record(edit rng, 4096 << rng.below(2))
    if least_paged_size(record.fields) > record.field_bytes() { continue }

    // Whatever order has no padding, groups of its neighbors don't rule it out.
    layout = plan(with_first(record, 0)).layout
    for rank in 0..rng.below(6) {
      at = rng.below(record.fields.size - 1)
      record.groups.push(Group { name: "g{rank}", members: layout.order[at..at + 2].sorted() })
    }

    full_count += 1
    missed_count += Int(plan(with_first(record, 0)).layout.size > record.field_bytes())
  }

  expect missed_count <= 1
}
