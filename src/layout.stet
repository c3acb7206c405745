// Turns an order of the fields into offsets, and finds the byte ranges that a group occupies.
import ./record { Alignment, Field, FieldId }

// The bytes from `start` up to, but not including, `end`.
pub data ByteRange { start: Int, end: Int }

pub type Layout {
  // The fields by ascending offset.
  pub readonly order: List<FieldId>,

  // For each field, its index in `order`, and its bytes.
  pub readonly positions: List<u32>,
  pub readonly bytes: List<ByteRange>,

  // As in C, the size is a multiple of the largest alignment, so that records can form an array.
  pub readonly size: Int,
  pub readonly align: Alignment,
}

// Places each field in turn at the first offset that suits it. The order has to name each once.
pub fn Layout.new(fields: [Field], order: [FieldId]) -> Layout {
  positions = positions_in(order, fields.size)
  var bytes = List.filled(fields.size, ByteRange { start: 0, end: 0 })
  var end = 0, align: Alignment = 1
  for id in order {
    field = fields[id]
    start = end.round_up(field.align)
    end = start + field.size
    bytes[id] = ByteRange { start, end }
    align = max(align, field.align)
  }

  Layout { order, positions, bytes, size: end.round_up(align), align }
}

// Inverts the order.
fn positions_in(order: [FieldId], field_count: Size) -> List<u32> {
  var positions = List.filled(field_count, u32(0))
  for position, id in order { positions[id] = u32(position) }
  for id, position in positions {
    if order.size != field_count or order[position] != id { panic("an order has each field once") }
  }

  positions
}

// Fields that are next to each other, from one position to another, inclusive.
pub data Run { first: u32, last: u32 }

// Returns the fewest runs that hold just these fields, in ascending order.
pub fn Layout.runs(self, members: [FieldId]) -> List<Run> {
  var positions = members.map(id => @positions[id]), runs = List<Run>()
  positions.sort()
  for position in positions {
    if edit runs.last() is some(run) and position <= run.last + 1 {
      run.last = position
    } else {
      runs.push(Run { first: position, last: position })
    }
  }

  runs
}

// Returns a range for each run of these fields. It includes any padding inside the run.
pub fn Layout.ranges(self, members: [FieldId]) -> List<ByteRange> {
  @runs(members).map(run => ByteRange {
    start: @bytes[@order[run.first]].start,
    end: @bytes[@order[run.last]].end,
  })
}
