// A record as the programmer describes it: its fields, and its groups in order of importance.
import ./c_syntax { CType }

// No offset exceeds this, which leaves room to add offsets together without overflow.
pub const max_bytes = 1 << 56

// What the report shows in place of a name for a gap, so no field may be called this.
pub const gap_label = "(padding)"

// A field's index in `Record.fields`.
pub type FieldId = u32

// A group's index in `Record.groups`. The lower it is, the more important the group.
pub type Rank = u32

pub type FieldSize = Int where 1 <= it <= max_bytes
pub type Alignment = Int where 1 <= it <= max_bytes and it.is_power_of_two()

pub data Field { name: Text, size: FieldSize, align: Alignment, c_type: CType? = none }

pub data Group { name: Text, members: List<FieldId> }
  where every i in 1..members.size { members[i - 1] < members[i] }

// The field that has to be at offset 0, and the line that says so.
pub data First { field: FieldId, line_number: Int }

pub data Record { fields: List<Field>, groups: List<Group>, first: First? = none }

// Whether a layout may begin with this field.
pub fn Record.may_begin_with(self, field: FieldId) -> Bool {
  claim result == (@first is none or @first?.field == field)

  first = @first else return true
  first.field == field
}

pub fn Record.without_first(self) -> Record { Record { ..self, first: none } }

// Returns the record's size without any padding.
pub fn Record.field_bytes(self) -> Int { @fields.sum(field => field.size) }

// Where the last of these fields ends, if each in turn goes at the first offset that suits it.
pub spec fn packed_end(fields: [Field]) -> Int {
  claim result >= 0

  last = fields.last() else return 0
  packed_end(fields[..fields.size - 1]).ceil_div(last.align) * last.align + last.size
}

// The size that C would give a record that has these fields, in this order.
pub spec fn packed_size(fields: [Field], align: Alignment) -> Int {
  packed_end(fields).ceil_div(align) * align
}

// Whether no other field is listed between two of the group's.
pub spec fn Group.is_whole_as_listed(self) -> Bool {
  every low in @members {
    every high in @members {
      every id in low..high { @members.has(id) }
    }
  }
}

pub fn Group.has(self, field: FieldId) -> Bool {
  claim result == @members.has(field)

  @members.get(@members.partition_point(member => member < field)) == field
}

// Whether `offsets` gives each field a different offset, as any layout of the record would.
pub spec fn Record.can_have(self, offsets: [Int]) -> Bool {
  offsets.size == @fields.size and every one, offset in offsets {
    every other in 0..one { offsets[other] != offset }
  }
}

// Whether no other field lies between two of the group's, when the fields have these offsets.
pub spec fn Group.is_whole_at(self, offsets: [Int]) -> Bool {
  every low in @members {
    every high in @members {
      every id, offset in offsets {
        if low < offsets.size and high < offsets.size and offsets[low] < offset < offsets[high] {
          any member in @members { member == id }
        }
      }
    }
  }
}
