// Decides which groups stay whole, and lays the record out.
import ./arrange { arrange }
import ./layout { Layout }
import ./orderings { Orderings }
import ./record { FieldId, Record }

pub data Plan {
  layout: Layout,

  // Whether it's certain that no smaller layout keeps the same groups whole.
  is_smallest: Bool,
}

pub fn plan(record: Record) -> Plan {
  var orderings = Orderings(record.fields.size), is_kept = List<Bool>()
  for group in record.groups {
    is_kept.push(orderings.keep_together(group.members))
    orderings.forget_history()
  }

  arrangement = arrange(orderings.tree, record.fields)
  layout = listed_or(Layout(record.fields, arrangement.order), record, is_kept)
  is_smallest = arrangement.is_best or layout.size - record.field_bytes() < layout.align
  Plan { layout, is_smallest }
}

// Prefers the order that the programmer listed, unless it's larger or splits a kept group.
fn listed_or(take arranged: Layout, record: Record, is_kept: [Bool]) -> Layout {
  listed = Layout(record.fields, List.filled_by(record.fields.size, id => FieldId(id)))
  if listed.size > arranged.size { return arranged }
  for rank, group in record.groups {
    if is_kept[rank] and listed.runs(group.members).size > 1 { return arranged }
  }

  listed
}
