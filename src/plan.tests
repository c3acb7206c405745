// Whole plans, against trying every order. Each step's own tests are beside its module.
import random
import ./brute_force { end_of, keep_by_rank }
import ./samples { random_record, with_first }
import ./wholeness { whole_groups }

test "a small record agrees with trying every order" (seed: u64) {
  var rng = random.new(seed)
  field_count = 1 + rng.below(7)
  group_count = rng.below(9)
  record = random_record(edit rng, field_count, group_count)
  (is_kept, orders) = keep_by_rank(field_count, record.groups.map(group => group.members))
  Plan { layout, is_smallest, .. } = plan(record)
  expect whole_groups(record, layout) == is_kept

  align = record.fields.map(field => field.align).max() else 1
  expect is_smallest
  expect layout.size == orders.map(order => end_of(record.fields, order).round_up(align)).min()
}

test "a small record with a first field agrees with trying every order" (seed: u64) {
  var rng = random.new(seed)
  field_count = 1 + rng.below(7)
  record = random_record(edit rng, field_count, rng.below(7))
  (is_kept, orders) = keep_by_rank(field_count, record.groups.map(group => group.members))
  for first in 0..field_count {
    allowed = orders.filter(order => order[0] == first)
    if allowed.is_empty() {
      expect plan(with_first(record, first)) fails first_field.Blocked { .. }
      continue
    }

    Plan { layout, is_smallest, .. } = plan(with_first(record, first))
    expect layout.bytes[first].start == 0 and whole_groups(record, layout) == is_kept

    size_of = allowed.map(order => end_of(record.fields, order).round_up(layout.align))
    expect is_smallest and layout.size == size_of.min()
    if allowed.find_where(order => order.is_sorted()) is some(listed) {
      expect (layout.order == allowed[listed]) == (layout.size == size_of[listed])
    }
  }
}
