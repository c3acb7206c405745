// Lays a record out in a permitted order: the listed one if that will do, or else one that's found.
import ./arrange { arrange }
import ./layout { Layout, little_padding_is_least }
import ./ranking { Verdict }
import ./record { FieldId, Record, packed_size }
import ./tree { Tree }

part proofs/placement

// A layout, and whether it's certain that no permitted order is smaller.
pub data Placement { layout: Layout, is_smallest: Bool }

// Whether the layout holds the fields, is called the smallest if it has no padding to save, and
// doesn't lose to the listed order.
pub spec fn Placement.is_sound(self, record: Record, verdicts: [Verdict]) -> Bool {
  padding = @layout.size - record.fields.sum(field => field.size)
  @layout.holds(record.fields)
    and @layout.is_aligned_for(record.fields)
    and (padding >= @layout.align or (@is_smallest and @layout.is_least_of_all(record.fields)))
    and (not suits_as_listed(record, verdicts) or is_listed_or_smaller(@layout, record))
}

// Whether the listed order begins with any first field, and keeps every kept group whole.
spec fn suits_as_listed(record: Record, verdicts: [Verdict]) -> Bool {
  record.may_begin_with(0) and every rank, group in record.groups {
    if rank < verdicts.size and verdicts[rank] is :kept { group.is_whole_as_listed() }
  }
}

// Whether the layout is smaller than the listed order's, or else has that order and its size.
pub spec fn is_listed_or_smaller(layout: Layout, record: Record) -> Bool {
  listed_size = packed_size(record.fields, layout.align)
  layout.size < listed_size
    or (layout.size == listed_size and every position, id in layout.order { id == position })
}

// If the record has a first field, the tree has to keep all the others together.
pub fn place(record: Record, tree: Tree, verdicts: [Verdict]) -> Placement {
  proved require verdicts.size == record.groups.size
  claim result.is_sound(record, verdicts)

  arrangement = arrange(tree, record.fields, record.first?.field)
  layout = listed_or(Layout(record.fields, arrangement.order), record, verdicts)
  is_smallest = has_no_padding_to_save(layout, record) or arrangement.is_best
  Placement { layout, is_smallest }
}

// Prefers the order that the programmer listed, unless it begins with the wrong field, is larger or
// splits a kept group.
fn listed_or(take arranged: Layout, record: Record, verdicts: [Verdict]) -> Layout {
  proved require verdicts.size == record.groups.size
  proved require arranged.holds(record.fields) and arranged.is_aligned_for(record.fields)
  claim result.holds(record.fields) and result.is_aligned_for(record.fields)
  claim if suits_as_listed(record, verdicts) { is_listed_or_smaller(result, record) }

  if not record.may_begin_with(0) { return arranged }
  listed = Layout(record.fields, List.filled_by(record.fields.size, id => FieldId(id)))
  prove listed.order.map(id => record.fields[id]) == record.fields
  if listed.size > arranged.size { return arranged }
  for rank, group in record.groups {
    proof one_run_if_whole_as_listed(listed, group)
    if verdicts[rank] is :kept and listed.runs(group.members).size > 1 { return arranged }
  }

  listed
}

pub fn has_no_padding_to_save(layout: Layout, record: Record) -> Bool {
  proved require layout.is_aligned_for(record.fields)
  claim if result { layout.is_least_of_all(record.fields) } by {
    little_padding_is_least(layout, record.fields)
  }

  layout.size - record.field_bytes() < layout.align
}
