// Decides which groups stay whole, and lays the record out.
import ./arrange { arrange }
import ./layout { Layout }
import ./orderings { Orderings }
import ./record { Record }

pub fn plan(record: Record) -> Layout {
  var orderings = Orderings(record.fields.size)
  for group in record.groups {
    _ = orderings.keep_together(group.members)
    orderings.forget_history()
  }

  Layout(record.fields, arrange(orderings.tree, record.fields).order)
}
