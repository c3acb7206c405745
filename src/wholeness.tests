// Which of a record's groups are whole in a layout.
import ./layout { Layout }
import ./record { FieldId, Record }

pub fn whole_groups(record: Record, layout: Layout) -> List<Bool> {
  record.groups.map(group => layout.ranges(group.members).size == 1)
}

pub fn whole_sets(record: Record, layout: Layout) -> List<List<FieldId>> {
  record.groups.map(group => group.members).filter(members => layout.ranges(members).size == 1)
}
