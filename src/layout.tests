import ./samples { fields_of }

fn sample_fields() -> List<Field> { fields_of([(1, 1), (8, 8), (2, 2), (3, 4)]) }

fn pairs(ranges: [ByteRange]) -> List<(Int, Int)> { ranges.map(range => (range.start, range.end)) }

test "each field goes at the first aligned offset, and the size is rounded up" {
  layout = Layout(sample_fields(), [2, 0, 3, 1])
  expect pairs(layout.bytes) == [(2, 3), (8, 16), (0, 2), (4, 7)]
  expect layout.size == 16 and layout.align == 8
  expect Layout(sample_fields(), [0, 1, 2, 3]).size == 24
}

test "there's a slot for each field and each gap, including the last" {
  slots = Layout(sample_fields(), [0, 1, 2, 3]).slots()
  expect pairs(slots.map(slot => slot.bytes))
    == [(0, 1), (1, 8), (8, 16), (16, 18), (18, 20), (20, 23), (23, 24)]
  expect slots.map(slot => slot.field) == [0, none, 1, 2, none, 3, none]
}

test "a range spans the padding between its fields, but none around them" {
  layout = Layout(sample_fields(), [0, 1, 2, 3])
  expect pairs(layout.ranges([0])) == [(0, 1)]
  expect pairs(layout.ranges([0, 1])) == [(0, 16)]
  expect pairs(layout.ranges([0, 2, 3])) == [(0, 1), (16, 23)]
}

test "a stretch ends at padding or at another field, and nowhere else" {
  layout = Layout(sample_fields(), [1, 2, 0, 3])
  expect pairs(layout.stretches([0, 1, 2, 3])) == [(0, 11), (12, 15)]
  expect pairs(layout.stretches([0, 1])) == [(0, 8), (10, 11)]
  expect pairs(layout.stretches([3])) == [(12, 15)]
}
