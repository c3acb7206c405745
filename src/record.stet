// A record as the programmer describes it: its fields, and its groups in order of importance.

// No offset exceeds this, which leaves room to add offsets together without overflow.
pub const max_bytes = 1 << 56

// A field's index in `Record.fields`.
pub type FieldId = u32

// A group's index in `Record.groups`. The lower it is, the more important the group.
pub type Rank = u32

pub type FieldSize = Int where 1 <= it <= max_bytes
pub type Alignment = Int where 1 <= it <= max_bytes and it.is_power_of_two()

pub data Field { name: Text, size: FieldSize, align: Alignment }

// The members are in ascending order, without repeats, and there's at least one.
pub data Group { name: Text, members: List<FieldId> }

pub data Record { fields: List<Field>, groups: List<Group> }

// Returns the record's size without any padding.
pub fn Record.field_bytes(self) -> Int { @fields.sum(field => field.size) }

pub fn Group.has(self, field: FieldId) -> Bool {
  @members.get(@members.partition_point(member => member < field)) == field
}
