// Whole plans, against trying every order. Each step's own tests are beside its module.
import random
import ./brute_force { end_of, keep_by_rank }
import ./first_field { Blocked }
import ./samples { random_record, with_first }
import ./wholeness { whole_groups }

// Takes which groups should be kept, and every order that the record permits.
fn expect_best_of(orders: [List<u32>], is_kept: [Bool], record: Record) {
  Plan { layout, is_smallest, .. } = plan(record)
  expect orders.has(layout.order) and whole_groups(record, layout) == is_kept
  if record.first is some(first) { expect layout.bytes[first.field].start == 0 }

  align = record.fields.map(field => field.align).max() else 1
  sizes = orders.map(order => end_of(record.fields, order).round_up(align))
  expect is_smallest and layout.size == sizes.min()
  if orders.find_where(order => order.is_sorted()) is some(listed) {
    expect (layout.order == orders[listed]) == (layout.size == sizes[listed])
  }
}

test "a small record agrees with trying every order, with no first field and with each" (
  seed: u64,
) {
  var rng = random.new(seed)
  field_count = 1 + rng.below(7)
  record = random_record(edit rng, field_count, rng.below(9))
  (is_kept, orders) = keep_by_rank(field_count, record.groups.map(group => group.members))
  expect_best_of(orders, is_kept, record)
  for first in 0..field_count {
    allowed = orders.filter(order => order[0] == first)
    if allowed.is_empty() {
      expect plan(with_first(record, first)) fails Blocked { .. }
    } else {
      expect_best_of(allowed, is_kept, with_first(record, first))
    }
  }
}
