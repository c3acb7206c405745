import random
import ./brute_force { end_of, has_order, keep_by_rank }
import ./parse { parse }
import ./samples { random_fields, random_record }

fn whole_groups(record: Record, layout: Layout) -> List<Bool> {
  record.groups.map(group => layout.ranges(group.members).size == 1)
}

test "a small record agrees with trying every order" (seed: u64) {
  var rng = random.new(seed)
  field_count = 1 + rng.below(7)
  group_count = rng.below(9)
  record = random_record(edit rng, field_count, group_count)
  (is_kept, orders) = keep_by_rank(field_count, record.groups.map(group => group.members))
  Plan { layout, is_smallest, .. } = plan(record)
  expect whole_groups(record, layout) == is_kept

  align = record.fields.map(field => field.align).max() else 1
  expect is_smallest
  expect layout.size == orders.map(order => end_of(record.fields, order).round_up(align)).min()
}

test "in a larger record, a group is split just when the kept ones above it rule it out" (
  seed: u64,
) {
  var rng = random.new(seed)
  field_count = 8 + rng.below(25)
  record = random_record(edit rng, field_count, 30)
  var kept = List<List<u32>>()
  for rank, is_whole in whole_groups(record, plan(record).layout) {
    members = record.groups[rank].members
    expect is_whole == has_order(field_count, kept + [members])
    if is_whole { kept.push(members) }
  }
}

test "the listed order stays, unless another is smaller or keeps another group whole" {
  fields = "field a 1 1\nfield b 4 4\nfield c 4 4\n"
  expect plan(parse(fields + "group g a b")).layout.order == [0, 1, 2]
  expect plan(parse(fields + "group g a c")).layout.order != [0, 1, 2]
  expect plan(parse(fields + "field d 1 1")).layout.size == 12
}

test "a record that was packed by hand doesn't grow, though it's too large to search" {
  // Each 64-byte line is cut into a field that has to start it, and two more.
  var rng = random.new(1), text = ""
  for line in 0..100 {
    (first, second) = (1 + rng.below(30), 1 + rng.below(30))
    text.add("field a{line} {first} 64\nfield b{line} {second} 1\n")
    text.add("field c{line} {64 - first - second} 1\n")
  }

  Plan { layout, is_smallest, .. } = plan(parse(text))
  expect layout.size == 6400 and is_smallest
}

test "a size that isn't known to be the least isn't called that" {
  var rng = random.new(1)
  fields = random_fields(edit rng, 200, 4096)
  expect not plan(Record { fields, groups: [] }).is_smallest
}

test "a conflicting set has only kept groups of higher rank, and needs each one" (seed: u64) {
  var rng = random.new(seed)
  field_count = 3 + rng.below(20)
  record = random_record(edit rng, field_count, 25)
  outcomes = plan(record).outcomes
  for rank, outcome in outcomes {
    expect outcome.rivals.is_empty() == (outcome.ranges.size == 1)
    if outcome.rivals.is_empty() { continue }

    expect outcome.rivals.all(rival => rival < rank and outcomes[rival].ranges.size == 1)
    sets = outcome.rivals.map(rival => record.groups[rival].members) + [record.groups[rank].members]
    expect not has_order(field_count, sets)
    for dropped in 0..outcome.rivals.size {
      expect has_order(field_count, sets[..dropped].list() + sets[dropped + 1..])
    }
  }
}
