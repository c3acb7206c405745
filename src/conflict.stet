// The evidence that some groups can't all be whole, in a form that's easy to check.
//
// Of any three fields, one lies between the other two. But if whole groups lead from one field to
// another, each sharing a field with the next, then they cover everything in between. So there's no
// order if each two of three fields are tied by groups that don't have the third.
import ./record { FieldId, Rank, Record }

// One step of a tie. The group has this field, and the one that the step before led to.
pub data Link { group: Rank, field: FieldId }

// The links lead from one field to another, through groups that don't have `avoided`.
pub data Tie { from: FieldId, to: FieldId, avoided: FieldId, links: List<Link> }

pub data Conflict {
  // The group that's split, and the others that the ties use, by rank.
  split: Rank,
  rivals: List<Rank>,

  // Each tie starts where the one before it ends, and avoids the field that the next one leads to.
  ties: [Tie; 3],
}

// Whether there's no way to place the fields that keeps the split group and all its rivals whole.
pub spec fn Conflict.is_real(self, record: Record) -> Bool {
  every offsets: [Int] {
    not (record.can_have(offsets) and @is_whole_at(record, offsets))
  }
}

spec fn Conflict.is_whole_at(self, record: Record, offsets: [Int]) -> Bool {
  every rank, group in record.groups {
    if rank == @split or any rival in @rivals { rival == rank } { group.is_whole_at(offsets) }
  }
}

// Whether the ties are about three different fields, and each shows that one of those can't lie
// between the other two without splitting one of the conflict's groups that the tie names.
pub spec fn Conflict.is_explained(self, record: Record) -> Bool {
  every index, tie in @ties {
    (one, other) = (@ties[(index + 1) % 3].avoided, @ties[(index + 2) % 3].avoided)
    tie.avoided < record.fields.size
      and tie.avoided != one
      and (every link in tie.links { link.group == @split or @rivals.has(link.group) })
      and every offsets: [Int] {
        if record.can_have(offsets) and lies_between(tie.avoided, one, other, offsets) {
          not tie.is_whole_at(record, offsets)
        }
      }
  }
}

spec fn lies_between(middle: FieldId, one: FieldId, other: FieldId, offsets: [Int]) -> Bool {
  max(middle, max(one, other)) < offsets.size
    and min(offsets[one], offsets[other]) < offsets[middle] < max(offsets[one], offsets[other])
}

spec fn Tie.is_whole_at(self, record: Record, offsets: [Int]) -> Bool {
  every link in @links {
    link.group >= record.groups.size or record.groups[link.group].is_whole_at(offsets)
  }
}

pub fn Conflict.is_valid(self, record: Record) -> Bool {
  claim if result { @is_real(record) }
  claim if result { @is_explained(record) }

  is_valid = @is_triangle() and @ties.all(tie => @is_valid_tie(record, tie))

  // One of the three fields has to be in the middle, so this also shows that the conflict is real.
  prove if is_valid { @is_explained(record) } by { each_tie_explains(self, record) }

  is_valid
}

fn Conflict.is_triangle(self) -> Bool {
  (a, b, c) = (@ties[0].from, @ties[1].from, @ties[2].from)
  a != b
    and b != c
    and c != a
    and @ties[0].to == b
    and @ties[0].avoided == c
    and @ties[1].to == c
    and @ties[1].avoided == a
    and @ties[2].to == a
    and @ties[2].avoided == b
}

fn Conflict.is_valid_tie(self, record: Record, tie: Tie) -> Bool {
  claim if result { @holds(record, tie) }

  for step, link in tie.links {
    group = record.groups.get(link.group) else return false
    if not @names(link.group) or link.field >= record.fields.size { return false }
    if not group.has(tie.reached(step)) or not group.has(link.field) or group.has(tie.avoided) {
      return false
    }
  }

  tie.from < record.fields.size and tie.reached(tie.links.size) == tie.to
}

fn Conflict.names(self, group: Rank) -> Bool {
  claim if result { group == @split or @rivals.has(group) }

  group == @split or @rivals.get(@rivals.partition_point(rival => rival < group)) == group
}

// Returns the field that the first few links lead to.
fn Tie.reached(self, link_count: Size) -> FieldId {
  require link_count <= @links.size

  if link_count == 0 { @from } else { @links[link_count - 1].field }
}

spec fn Conflict.holds(self, record: Record, tie: Tie) -> Bool {
  tie.from < record.fields.size
    and tie.reached(tie.links.size) == tie.to
    and every step, link in tie.links {
      link.group < record.groups.size
        and link.field < record.fields.size
        and (link.group == @split or @rivals.has(link.group))
        and record.groups[link.group].members.has(tie.reached(step))
        and record.groups[link.group].members.has(link.field)
        and not record.groups[link.group].members.has(tie.avoided)
    }
}

proof fn each_tie_explains(conflict: Conflict, record: Record) {
  require conflict.is_triangle()
  require every tie in conflict.ties { conflict.holds(record, tie) }
  claim conflict.is_explained(record)

  prove every tie in conflict.ties {
    every offsets: [Int] {
      if record.can_have(offsets) and tie.is_whole_at(record, offsets) {
        not lies_between(tie.avoided, tie.from, tie.to, offsets)
      }
    }
  } by {
    stays_on_one_side(conflict, tie, record, offsets, tie.links.size)
  }
}

// A tie of whole groups never gets past the field that it avoids.
proof fn stays_on_one_side(
  conflict: Conflict,
  tie: Tie,
  record: Record,
  offsets: [Int],
  link_count: Size,
) {
  require conflict.holds(record, tie), record.can_have(offsets), tie.is_whole_at(record, offsets)
  require link_count <= tie.links.size, tie.avoided < offsets.size
  claim tie.reached(link_count) < offsets.size
  claim (offsets[tie.from] < offsets[tie.avoided])
    == (offsets[tie.reached(link_count)] < offsets[tie.avoided])

  if link_count > 0 {
    stays_on_one_side(conflict, tie, record, offsets, link_count - 1)
    prove record.groups[tie.links[link_count - 1].group].is_whole_at(offsets)
  }
}
