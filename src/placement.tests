// The size that a record gets, and when its listed order stays.
import random
import ./brute_force { end_of, is_together }
import ./least_size { can_fit, least_paged_size, least_size }
import ./parse { parse }
import ./plan { Plan, plan }
import ./samples {
  jigsaw_record, ordinary_record, paged_record, random_fields, random_record, relisted,
  roomy_record, ungrouped, with_any_first, with_first, with_hidden_first,
}
import ./wholeness { whole_sets }

// These two are slow, and each test gets its own time for inputs. So each is called by one test
// without a first field and one with, and not twice by the same test.
fn expect_least_for_8_to_14_fields(seed: u64, has_first: Bool) {
  var rng = random.new(seed)
  var record = random_record(edit rng, min(8 + rng.below(10), 14), rng.below(9))
  if has_first { record = with_any_first(edit rng, record) }
  Plan { layout, is_smallest, .. } = plan(record)
  expect is_smallest
  expect layout.size == least_size(record.fields, whole_sets(record, layout), record.first?.field)
}

fn expect_no_false_least_for_ordinary_record(seed: u64, has_first: Bool) {
  var rng = random.new(seed)
  var record = ordinary_record(edit rng, 15 + rng.below(66))
  if has_first { record = with_any_first(edit rng, record) }
  Plan { layout, is_smallest, .. } = plan(record)
  if is_smallest {
    sets = whole_sets(record, layout)
    expect not can_fit(record.fields, sets, layout.size - 1, record.first?.field)
  }
}

fn expect_least_only_without_padding(record: Record) {
  Plan { layout, outcomes, is_smallest } = plan(record)
  expect outcomes.all(outcome => outcome.ranges.size == 1)
  expect is_smallest == (layout.size == record.fields.sum(field => field.size))
}

// The listed order

test "the listed order stays, unless another is smaller or keeps another group whole" {
  fields = "field a 1 1\nfield b 4 4\nfield c 4 4\n"
  expect plan(parse(fields + "group g a b")).layout.order == [0, 1, 2]
  expect plan(parse(fields + "group g a c")).layout.order != [0, 1, 2]
  expect plan(parse(fields + "field d 1 1")).layout.size == 12
}

test "the listed order only counts if it begins with the first field" {
  record = parse("field a 8 8\nfield b 4 4\nfield c 1 1\nfield d 2 2")
  expect plan(with_first(record, 0)).layout.order == [0, 1, 2, 3]
  expect plan(with_first(record, 2)).layout.order == [2, 3, 1, 0]
}

test "a good order, with any two neighbors swapped, is only changed for a better one" (seed: u64) {
  var rng = random.new(seed)
  field_count = 2 + rng.below(40)
  drawn = random_record(edit rng, field_count, rng.below(6))
  var order = copy plan(drawn).layout.order
  at = rng.below(field_count - 1)
  order.swap(at, at + 1)

  record = relisted(drawn, order)
  layout = plan(record).layout
  listed = List.filled_by(field_count, id => FieldId(id))
  listed_size = end_of(record.fields, listed).round_up(layout.align)
  if whole_sets(record, layout).all(members => is_together(listed, members)) {
    expect layout.size <= listed_size
    expect (layout.order == listed) == (layout.size == listed_size)
  } else {
    expect layout.order != listed
  }
}

test "a record that was packed by hand doesn't grow, though it's too large to search" {
  // Each 64-byte line is cut into a field that has to start it, and two more.
  var rng = random.new(1), kinds = List<(Int, Int)>()
  for _ in 0..100 {
    (first, second) = (1 + rng.below(30), 1 + rng.below(30))
    kinds.extend([(first, 64), (second, 1), (64 - first - second, 1)])
  }

  Plan { layout, is_smallest, .. } = plan(ungrouped(kinds))
  expect layout.size == 6400 and is_smallest
}

// When a size is called the least

test "8 to 14 fields with alignments up to 64 get the least size, and it's called that" (
  seed: u64,
) {
  expect_least_for_8_to_14_fields(seed, has_first: false)
}

test "8 to 14 fields get the least size that begins with the first, and it's called that" (
  seed: u64,
) {
  expect_least_for_8_to_14_fields(seed, has_first: true)
}

test "with alignments above 64, a size that's called the least is" (seed: u64) {
  var rng = random.new(seed)
  field_count = 8 + rng.below(5)
  drawn = random_record(edit rng, field_count, rng.below(6))
  largest_align = 1 << (rng.choice([7, 8, 9, 12, 50]) else 0)
  record = Record { ..drawn, fields: random_fields(edit rng, field_count, largest_align) }
  Plan { layout, is_smallest, .. } = plan(record)
  least = least_size(record.fields, whole_sets(record, layout))
  expect if is_smallest { layout.size == least } else { layout.size >= least }
}

test "an ordinary record of 15 to 80 fields can't be smaller than a size that's called the least" (
  seed: u64,
) {
  expect_no_false_least_for_ordinary_record(seed, has_first: false)
}

test "an ordinary record can't begin with its first field in less than what's called the least" (
  seed: u64,
) {
  expect_no_false_least_for_ordinary_record(seed, has_first: true)
}

// Without this, the two tests above could pass by seldom checking anything that isn't proved.
test "most ordinary records are called the least, and many of those have a lot of padding" {
  var rng = random.new(1), least_count = 0, padded_count = 0
  for _ in 0..100 {
    record = ordinary_record(edit rng, 15 + rng.below(66))
    Plan { layout, is_smallest, .. } = plan(record)
    if not is_smallest { continue }
    least_count += 1
    if layout.size - record.field_bytes() >= layout.align { padded_count += 1 }
  }

  expect least_count >= 90 and padded_count >= 50
}

test "where some order needs no padding, no other size is called the least" (seed: u64) {
  var rng = random.new(seed)
  field_count = 15 + rng.below(66)
  expect_least_only_without_padding(jigsaw_record(edit rng, field_count, 4 << rng.below(8)))
}

test "in 20,000 fields, where nodes skip starts, only a size with no padding is called the least" {
  var rng = random.new(1)
  expect_least_only_without_padding(jigsaw_record(edit rng, 20_000, 64))
}

test "a size that isn't known to be the least isn't called that" {
  var rng = random.new(1)
  fields = random_fields(edit rng, 200, 4096)
  expect not plan(Record { fields, groups: [] }).is_smallest
}

// Gaps beside over-aligned fields

test "counters with cache lines of their own share them with the other fields" {
  // Each list has the sizes of the fields with one alignment.
  sizes_by_align: List<(Int, List<Int>)> = [
    (64, [8, 4, 2, 1]),
    (8, [80, 48, 40, 24, 8, 8, 8]),
    (4, [40, 16, 4, 4]),
    (2, [32, 16, 2, 2, 2, 2, 2]),
    (1, [13, 4, 1, 1]),
  ]
  kinds = sizes_by_align.flat_map(((align, sizes)) => sizes.map(size => (size, align)))
  Plan { layout, is_smallest, .. } = plan(ungrouped(kinds))
  expect layout.size == 384 and is_smallest
}

test "fields that easily fit in the gaps after over-aligned ones don't enlarge the record" (
  seed: u64,
) {
  var rng = random.new(seed)
  line_count = 2 + rng.below(40)
  line_size = 64 << rng.below(7)
  drawn = roomy_record(edit rng, line_count, line_size)
  for record in [drawn, with_hidden_first(drawn)] {
    expect plan(record).layout.size == line_count * line_size
  }
}

test "fields that easily fit in thousands of gaps don't enlarge the record" {
  var rng = random.new(1)
  line_size = each(64, 4096)
  expect plan(roomy_record(edit rng, 2000, line_size)).layout.size == 2000 * line_size
}

// Either of the two can come first, since whole pages can change places.
test "scalars and arrays fill the gap between two fields that start pages, with no first line" (
  seed: u64,
) {
  var rng = random.new(seed), record = paged_record(edit rng, 4096)
  record.fields[0].align = 4096
  expect plan(record).layout.size <= least_paged_size(record.fields)
}
