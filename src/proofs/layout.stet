// Why a layout with little padding is the smallest.
part of layout

// Sizes go up in steps of the alignment, so less padding than that can't be saved.
pub proof fn little_padding_is_least(layout: Layout, fields: [Field]) {
  require layout.is_aligned_for(fields)
  require layout.size - fields.sum(field => field.size) < layout.align
  claim layout.is_least_of_all(fields)

  prove every other: Layout {
    if other.holds(fields) and other.is_aligned_for(fields) { layout.size <= other.size }
  } by {
    has_room_for_fields(other, fields)
  }
}

proof fn has_room_for_fields(layout: Layout, fields: [Field]) {
  require layout.holds(fields)
  claim fields.sum(field => field.size) <= layout.size

  first_fields_fit(layout, fields, fields.size)
}

// The first few fields in the order take no more bytes than there are before the next.
proof fn first_fields_fit(layout: Layout, fields: [Field], count: Int) {
  require layout.holds(fields), 0 <= count <= fields.size
  claim range_list(0, fields.size)
      .sum(id => if layout.positions[id] < count { fields[id].size } else { 0 })
    <= if count == 0 { 0 } else { layout.bytes[layout.order[count - 1]].end }

  if count > 0 { first_fields_fit(layout, fields, count - 1) }
}
