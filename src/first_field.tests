// What only a `first` line does. plan.tests and placement.tests try other rules with one too.
import random
import ./brute_force { all_but, expect_conflict_with_none_to_spare }
import ./least_size { least_paged_size }
import ./plan { Plan, plan }
import ./samples {
  jigsaw_record, kinds_in, ordinary_record, paged_record, random_record, ungrouped, with_any_first,
  with_first, with_hidden_first,
}
import ./wholeness { whole_groups }

fn expect_no_growth_if_first_anyway(edit rng: random.Rng) {
  field_count = 20 + rng.below(30)
  var record = jigsaw_record(edit rng, field_count, 64 << rng.below(5))
  if rng.chance(0.5) { record.groups.clear() }
  free = plan(record).layout
  named = plan(with_first(record, free.order[0])).layout
  expect named.size <= free.size and named.order[0] == free.order[0]
  expect whole_groups(record, named) == whole_groups(record, free)
}

// Groups in the way

test "a first field keeps the same groups whole, or is refused for kept ones that are all needed" (
  seed: u64,
) {
  var rng = random.new(seed)
  field_count = 3 + rng.below(20)
  record = random_record(edit rng, field_count, rng.below(25))
  is_kept = whole_groups(record, plan(record).layout)
  first = rng.below(field_count)
  Plan { layout, .. } = plan(with_first(record, first)) catch blocked {
    expect blocked.rivals.all(rival => is_kept[rival])
    sets = blocked.rivals.map(rival => record.groups[rival].members)
    expect_conflict_with_none_to_spare(field_count, all_but(field_count, FieldId(first)), sets)
    return
  }

  expect layout.bytes[first].start == 0 and whole_groups(record, layout) == is_kept
}

// Naming the field that's already first

test "22 fields that begin with the fourth don't grow when it's named first" {
  record = ungrouped(kinds_in("""
    12/32 4/4 12/4 64/64 16/32 18/64 12/4 2/64 16/64 16/16 15/1
    13/1 15/32 13/64 2/2 7/4 17/1 48/16 10/2 32/32 32/64 8/4
    """))
  layout = plan(each(record, with_first(record, 3))).layout
  expect layout.size == 384 and layout.order[0] == 3
}

test "naming the field that a layout begins with never makes the record larger" (seed: u64) {
  var rng = random.new(seed)
  expect_no_growth_if_first_anyway(edit rng)
}

// Few records are tight enough to tempt it, so a handful of seeds could miss them.
test "none of 60 fixed records grows when the field that it begins with is named first" {
  set_time_limit(120s)
  var rng = random.new(1)
  for _ in 0..60 { expect_no_growth_if_first_anyway(edit rng) }
}

// What the line costs in size

test "ordinary records are called the least about as often with a first field as without" {
  var rng = random.new(1), without_count = 0, with_count = 0
  for _ in 0..100 {
    record = ordinary_record(edit rng, 15 + rng.below(66))
    without_count += Int(plan(record).is_smallest)
    with_count += Int(plan(with_any_first(edit rng, record)).is_smallest)
  }

  expect with_count >= without_count - 2
}

test "a hidden order with no padding is found about as often with a first field as without" {
  var rng = random.new(1), without_count = 0, with_count = 0
  for _ in 0..100 {
    field_count = 15 + rng.below(66)
    record = jigsaw_record(edit rng, field_count, 4 << rng.below(8))
    Plan { layout, is_smallest, .. } = plan(with_hidden_first(record))
    expect is_smallest == (layout.size == record.field_bytes())
    with_count += Int(is_smallest)
    without_count += Int(plan(record).is_smallest)
  }

  expect with_count >= without_count - 5
}

// By ascending alignment, these have less padding than the record's alignment after any field.
test "scalars and arrays with no groups cost no bytes, whichever is first" (seed: u64) {
  var rng = random.new(seed)
  kinds = List.filled_by(15 + rng.below(200), _ => {
    align = 1 << rng.below(13)
    (align * (1 + rng.below(100)), align)
  })

  record = with_first(ungrouped(kinds), rng.below(kinds.size))
  Plan { layout, is_smallest, .. } = plan(record)
  expect is_smallest and layout.size == record.field_bytes().round_up(layout.align)
}

test "a link and three other fields fill the page before a page-aligned one" {
  record = ungrouped(kinds_in("""
    16/8 8/8 48/8 8/8 512/8 1/1 64/1 16/8 4/2 24/8 40/8 48/8 40/8 256/8
    4/1 24/2 256/4 40/8 8/4 128/8 512/8 16/8 2048/4096 4071/1
    """))
  Plan { layout, is_smallest, .. } = plan(with_first(record, 0))
  expect layout.size == 8192 and is_smallest and layout.order[0] == 0
}

test "scalars and arrays fill the gap between a first field and a page, if any of them can" (
  seed: u64,
) {
  var rng = random.new(seed)
  record = paged_record(edit rng, if rng.chance(0.5) { 4096 } else { 128 << rng.below(5) })
  expect plan(with_first(record, 0)).layout.size == least_paged_size(record.fields)
}

test "with a first field, records that need no padding nearly always get none, even with groups" {
  set_time_limit(120s)
  var rng = random.new(1), full_count = 0, missed_count = 0
  while full_count < 50 {
    var record = paged_record(edit rng, 4096 << rng.below(2))
    if least_paged_size(record.fields) > record.field_bytes() { continue }

    // Whatever order has no padding, groups of its neighbors don't rule it out.
    layout = plan(with_first(record, 0)).layout
    for rank in 0..rng.below(6) {
      at = rng.below(record.fields.size - 1)
      record.groups.push(Group { name: "g{rank}", members: layout.order[at..at + 2].sorted() })
    }

    full_count += 1
    missed_count += Int(plan(with_first(record, 0)).layout.size > record.field_bytes())
  }

  expect missed_count <= 1
}
