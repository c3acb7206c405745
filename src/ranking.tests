import random
import ./brute_force { has_order }
import ./plan { plan }
import ./samples { random_record }
import ./wholeness { whole_groups }

test "a group is split just when the kept ones above it rule it out, in up to 32 fields" (
  seed: u64,
) {
  var rng = random.new(seed)
  field_count = 8 + rng.below(25)
  record = random_record(edit rng, field_count, 30)
  var kept = List<List<u32>>()
  for rank, is_whole in whole_groups(record, plan(record).layout) {
    members = record.groups[rank].members
    expect is_whole == has_order(field_count, kept + [members])
    if is_whole { kept.push(members) }
  }
}
