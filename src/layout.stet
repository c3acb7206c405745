// Turns an order of the fields into offsets, and finds the byte ranges that a group occupies.
import ./record { Alignment, Field, FieldId, packed_end, packed_size }

part proofs/layout

// The bytes from `start` up to, but not including, `end`.
pub data ByteRange { start: Int, end: Int }

pub fn ByteRange.size(self) -> Int { @end - @start }

pub type Layout {
  // The fields by ascending offset.
  pub readonly order: List<FieldId>,

  // For each field, its index in `order`, and its bytes.
  pub readonly positions: List<u32>,
  pub readonly bytes: List<ByteRange>,

  // As in C, the size is a multiple of the largest alignment, so that records can form an array.
  pub readonly size: Int,
  pub readonly align: Alignment,
}
  claim @positions.size == @order.size and @bytes.size == @order.size
  claim are_inverse(@order, @positions)
  claim @size >= 0

  // Each field is inside the record, and ends before any later one starts.
  claim every field in @bytes { 0 <= field.start < field.end <= @size }
  claim every one in 0..@bytes.size {
    every other in 0..@bytes.size {
      if @positions[one] < @positions[other] { @bytes[one].end <= @bytes[other].start }
    }
  }

spec fn are_inverse(order: [FieldId], positions: [u32]) -> Bool {
  order.size == positions.size
    and (every position, id in order { id < positions.size and positions[id] == position })
    and (every id, position in positions { position < order.size and order[position] == id })
}

// Whether each field has bytes of its own inside the record, with its size and alignment.
pub spec fn Layout.holds(self, fields: [Field]) -> Bool {
  @bytes.size == fields.size and every id, own in @bytes {
    0 <= own.start
      and own.end <= @size
      and own.end - own.start == fields[id].size
      and own.start % fields[id].align == 0
      and every other_id, other in @bytes { other_id == id or own.is_apart_from(other) }
  }
}

// Whether the alignment is the largest of the fields', and the size is a multiple of it.
pub spec fn Layout.is_aligned_for(self, fields: [Field]) -> Bool {
  (every field in fields { field.align <= @align })
    and (@align == 1 or any field in fields { field.align == @align })
    and @size % @align == 0
}

// In an array that starts at a multiple of the record's alignment, no field is ever misaligned.
pub proof fn suits_an_array(layout: Layout, fields: [Field], base: Size, index: Size, id: Size) {
  require layout.holds(fields), layout.is_aligned_for(fields)
  require base % layout.align == 0, id < fields.size
  claim (base + index * layout.size + layout.bytes[id].start) % fields[id].align == 0
}

// Whether no layout of these fields is smaller, whichever groups it splits.
pub spec fn Layout.is_least_of_all(self, fields: [Field]) -> Bool {
  every other: Layout {
    if other.holds(fields) and other.is_aligned_for(fields) { @size <= other.size }
  }
}

// Whether the ranges contain all of these fields, and no byte of any other.
pub spec fn Layout.is_covered(self, members: [FieldId], ranges: [ByteRange]) -> Bool {
  (every id in members {
    id < @bytes.size and any range in ranges { range.contains(@bytes[id]) }
  })
    and every id, field in @bytes {
      (any member in members { member == id })
        or every range in ranges { range.is_apart_from(field) }
    }
}

// Whether each range starts with one of these fields and ends with one, and the ranges ascend with
// another field between each two. If they cover the fields, no fewer or shorter ranges would.
pub spec fn Layout.is_fitted(self, members: [FieldId], ranges: [ByteRange]) -> Bool {
  (every range in ranges {
    0 <= range.start < range.end <= @size
      and (any id in members { id < @bytes.size and @bytes[id].start == range.start })
      and (any id in members { id < @bytes.size and @bytes[id].end == range.end })
  })
    and every later in 0..ranges.size {
      every earlier in 0..later { @has_field_between(ranges[earlier], ranges[later]) }
    }
}

spec fn Layout.has_field_between(self, earlier: ByteRange, later: ByteRange) -> Bool {
  any field in @bytes { earlier.end <= field.start < field.end <= later.start }
}

spec fn ByteRange.contains(self, other: ByteRange) -> Bool {
  @start <= other.start and other.end <= @end
}

spec fn ByteRange.is_apart_from(self, other: ByteRange) -> Bool {
  @end <= other.start or other.end <= @start
}

// Places each field in turn at the first offset that suits it. The order has to name each once.
pub fn Layout.new(fields: [Field], order: [FieldId]) -> Layout {
  claim result.holds(fields) and result.is_aligned_for(fields)
  claim result.order == order
  claim result.size == packed_size(order.map(id => fields[id]), result.align)

  positions = positions_in(order, fields.size)
  var bytes = List.filled(fields.size, ByteRange { start: 0, end: 0 })
  var end = 0, align: Alignment = 1
  for position, id in order {
    invariant bytes.size == fields.size and 0 <= end
    invariant end == packed_end(order[..position].map(one => fields[one]))
    invariant every one in 0..fields.size {
      if positions[one] < position {
        0 <= bytes[one].start
          and bytes[one].end <= end
          and bytes[one].end - bytes[one].start == fields[one].size
          and bytes[one].start % fields[one].align == 0
      }
    }

    invariant every one in 0..fields.size {
      every other in 0..fields.size {
        if positions[one] < positions[other] < position { bytes[one].end <= bytes[other].start }
      }
    }

    invariant every one in 0..fields.size {
      if positions[one] < position { fields[one].align <= align }
    }

    invariant if position == 0 {
      align == 1
    } else {
      any one in fields { one.align == align }
    }

    field = fields[id]
    start = end.round_up(field.align)
    prove start == end.ceil_div(field.align) * field.align
    end = start + field.size
    bytes[id] = ByteRange { start, end }
    align = max(align, field.align)
  }

  Layout { order, positions, bytes, size: end.round_up(align), align }
}

// Inverts the order.
fn positions_in(order: [FieldId], field_count: Size) -> List<u32> {
  claim result.size == field_count and are_inverse(order, result)

  var positions = List.filled(field_count, u32(0))
  for position, id in order { positions[id] = u32(position) }
  if order.size != field_count { panic("an order has every field") }
  for index in 0..field_count {
    if order[positions[index]] != index or positions[order[index]] != index {
      panic("an order has each field once")
    }
  }

  positions
}

// The bytes of a field, or of a gap if there's no field.
pub data Slot { bytes: ByteRange, field: FieldId? }

// Divides the whole record into its fields and the gaps around them, by ascending offset.
pub fn Layout.slots(self) -> List<Slot> {
  claim are_end_to_end(result, @size)
  claim result.filter_map(slot => slot.field) == @order
  claim every slot in result { @has_slot(slot) }

  var slots = List<Slot>(), end = 0
  for position, id in @order {
    invariant end == if position == 0 { 0 } else { @bytes[@order[position - 1]].end }
    invariant are_end_to_end(slots, end)
    invariant slots.filter_map(slot => slot.field) == @order[..position]
    invariant every slot in slots { @has_slot(slot) }

    bytes = @bytes[id]
    add_gap(edit slots, end, bytes.start)
    slots.push(Slot { bytes, field: id })
    end = bytes.end
  }

  add_gap(edit slots, end, @size)
  slots
}

fn add_gap(edit slots: List<Slot>, start: Int, end: Int) {
  if start < end {
    slots.push(Slot { bytes: ByteRange { start, end }, field: none })
  }
}

// Whether the slots lead from byte 0 to `end`, with each starting just where the one before ends.
spec fn are_end_to_end(slots: [Slot], end: Int) -> Bool {
  end == (if slots.size == 0 { 0 } else { slots[slots.size - 1].bytes.end })
    and every at, slot in slots {
      slot.bytes.start < slot.bytes.end
        and slot.bytes.start == if at == 0 { 0 } else { slots[at - 1].bytes.end }
    }
}

// Whether the slot has just its field's bytes, or else has no byte of any field.
spec fn Layout.has_slot(self, slot: Slot) -> Bool {
  match slot.field {
    some(id) => id < @bytes.size and slot.bytes == @bytes[id]
    none => every field in @bytes { slot.bytes.is_apart_from(field) }
  }
}

// Fields that are next to each other, from one position to another, inclusive.
pub data Run { first: u32, last: u32 }

// Returns the fewest runs that hold just these fields, in ascending order.
pub fn Layout.runs(self, members: [FieldId]) -> List<Run> {
  claim every run in result { run.first <= run.last < @order.size }
  claim every id in members {
    id < @order.size and any run in result { run.first <= @positions[id] <= run.last }
  }

  claim every run in result {
    every position in run.first..=run.last { members.has(@order[position]) }
  }

  claim are_separate(result)

  var positions = members.map(id => @positions[id])
  positions.sort()
  merge_consecutive(positions)
}

fn merge_consecutive(sorted: [u32]) -> List<Run> {
  proved require every i in 1..sorted.size { sorted[i - 1] <= sorted[i] }
  claim every run in result { run.is_within(sorted) }
  claim every position in sorted {
    any run in result { run.first <= position <= run.last }
  }

  claim are_separate(result)

  var runs = List<Run>()
  for at, position in sorted {
    invariant if runs.size > 0 { at > 0 and runs[runs.size - 1].last == sorted[at - 1] }

    if edit runs.last() is some(run) and position <= run.last + 1 {
      run.last = position
    } else {
      runs.push(Run { first: position, last: position })
    }
  }

  runs
}

// Whether the runs ascend, with a position between each two.
spec fn are_separate(runs: [Run]) -> Bool {
  every later in 0..runs.size {
    every earlier in 0..later { runs[earlier].last + 1 < runs[later].first }
  }
}

spec fn Run.is_within(self, positions: [u32]) -> Bool {
  @first <= @last and every position: u32 {
    if @first <= position <= @last { positions.has(position) }
  }
}

// Returns a range for each run of these fields. It includes any padding inside the run.
pub fn Layout.ranges(self, members: [FieldId]) -> List<ByteRange> {
  claim @is_covered(members, result)
  claim @is_fitted(members, result)

  runs = @runs(members)
  ranges = runs.map(run => ByteRange {
    start: @bytes[@order[run.first]].start,
    end: @bytes[@order[run.last]].end,
  })

  // The field just after a run lies between it and any later one.
  prove every later in 0..runs.size {
    every earlier in 0..later {
      next = @bytes[@order[runs[earlier].last + 1]]
      ranges[earlier].end <= next.start and next.end <= ranges[later].start
    }
  }

  ranges
}

// Returns the longest stretches of these fields that have no other byte in them, not even padding.
pub fn Layout.stretches(self, members: [FieldId]) -> List<ByteRange> {
  claim every byte: Int {
    has_byte(result, byte) == any id in members { @bytes[id].start <= byte < @bytes[id].end }
  }

  claim ascend_with_gaps(result)

  join_touching(members.map(id => @bytes[id]).sorted_by(field => field.start))
}

fn join_touching(sorted: [ByteRange]) -> List<ByteRange> {
  proved require every range in sorted { range.start < range.end }
  proved require every i in 1..sorted.size { sorted[i - 1].start <= sorted[i].start }
  claim every byte: Int { has_byte(result, byte) == has_byte(sorted, byte) }
  claim ascend_with_gaps(result)

  var joined = List<ByteRange>()
  for at, range in sorted {
    // Joining neither gains nor loses a byte, and only the last range can reach the next one.
    invariant every byte: Int { has_byte(joined, byte) == has_byte(sorted[..at], byte) }
    invariant if joined.size > 0 {
      at > 0 and joined[joined.size - 1].start <= sorted[at - 1].start
    }

    if edit joined.last() is some(last) and range.start <= last.end {
      last.end = max(last.end, range.end)
    } else {
      joined.push(range)
    }
  }

  joined
}

spec fn has_byte(ranges: [ByteRange], byte: Int) -> Bool {
  any range in ranges { range.start <= byte < range.end }
}

// Whether no range is empty, and the ranges ascend with at least a byte between each two.
spec fn ascend_with_gaps(ranges: [ByteRange]) -> Bool {
  every later, range in ranges {
    range.start < range.end and every earlier in 0..later { ranges[earlier].end < range.start }
  }
}
