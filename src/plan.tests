import random
import ./brute_force { has_order, keep_by_rank }
import ./samples { random_record }

fn whole_groups(record: Record, layout: Layout) -> List<Bool> {
  record.groups.map(group => layout.ranges(group.members).size == 1)
}

test "a small record agrees with trying every order" (seed: u64) {
  var rng = random.new(seed)
  field_count = 1 + rng.below(7)
  group_count = rng.below(9)
  record = random_record(edit rng, field_count, group_count)
  (is_kept, _) = keep_by_rank(field_count, record.groups.map(group => group.members))
  expect whole_groups(record, plan(record)) == is_kept
}

test "in a larger record, a group is split just when the kept ones above it rule it out" (
  seed: u64,
) {
  var rng = random.new(seed)
  field_count = 8 + rng.below(25)
  record = random_record(edit rng, field_count, 30)
  var kept = List<List<u32>>()
  for rank, is_whole in whole_groups(record, plan(record)) {
    members = record.groups[rank].members
    expect is_whole == has_order(field_count, kept + [members])
    if is_whole { kept.push(members) }
  }
}
