// Decides which groups stay whole, and lays the record out.
import ./layout { Layout }
import ./outcomes { Outcome, checked_outcomes, is_whole_or_ruled_out }
import ./placement { Placement, has_no_padding_to_save, is_listed_or_smaller, place }
import ./ranking { Ranking, rank_groups, try_to_keep }
import ./record { FieldId, First, Group, Rank, Record }

pub data Plan {
  layout: Layout,

  // By rank.
  outcomes: List<Outcome>,

  // Whether it's certain that no smaller layout keeps the same groups whole, and begins with any
  // field that has to come first.
  is_smallest: Bool,
}

// The first field can't come first unless one of these groups is split, and all of them are kept.
pub data Blocked { first: First, rivals: List<Rank> }

// Whether there's no way to place the first field before all the others with the rivals whole.
spec fn Blocked.is_real(self, record: Record) -> Bool {
  every offsets: [Int] {
    not (record.can_have(offsets)
      and is_lowest(@first.field, offsets)
      and are_whole_at(@rivals, record, offsets))
  }
}

spec fn is_lowest(field: FieldId, offsets: [Int]) -> Bool {
  field < offsets.size and every offset in offsets { offsets[field] <= offset }
}

spec fn are_whole_at(ranks: [Rank], record: Record, offsets: [Int]) -> Bool {
  every rank in ranks {
    rank >= record.groups.size or record.groups[rank].is_whole_at(offsets)
  }
}

// A first field never costs a group. If the kept ones don't let it come first, there's no plan.
pub fn plan(record: Record) -> Plan {
  claim if record.first is none { succeeds }
  claim if succeeds {
    result.layout.holds(record.fields) and result.layout.is_aligned_for(record.fields)
  }

  claim if succeeds { result.outcomes.size == record.groups.size }
  claim if succeeds {
    every rank, group in record.groups {
      result.layout.is_covered(group.members, result.outcomes[rank].ranges)
        and result.layout.is_fitted(group.members, result.outcomes[rank].ranges)
    }
  }

  claim if succeeds
      and result.layout.size - record.fields.sum(field => field.size) < result.layout.align {
    result.is_smallest and result.layout.is_least_of_all(record.fields)
  }

  claim if succeeds and record.may_begin_with(0) and is_whole_as_listed(record, result.outcomes) {
    is_listed_or_smaller(result.layout, record)
  }

  // Naming the field that the layout would begin with anyway never makes the record larger.
  claim if succeeds
      and record.first is some(first)
      and not result.layout.is_least_of_all(record.fields) {
    free = plan(record.without_first()).layout
    if free.bytes[first.field].start == 0 { result.layout.size <= free.size }
  }

  // These hold because every plan is checked before it's returned.
  claim if succeeds and record.first is some(first) { result.layout.bytes[first.field].start == 0 }
  claim if fails blocked { record.first == blocked.first and blocked.is_real(record) }
  claim if succeeds {
    every rank in 0..record.groups.size { is_whole_or_ruled_out(record, result.outcomes, rank) }
  }

  claim if succeeds {
    every outcome in result.outcomes {
      if outcome.conflict is none { outcome.ranges.size == 1 } else { outcome.ranges.size > 1 }
    }
  }

  var Ranking { orderings, verdicts } = rank_groups(record.fields.size, record.groups)

  // A field is at one end just if all the others are together, and any order can be reversed.
  if record.first is some(first) {
    others = all_others(record, first.field)
    if try_to_keep(edit orderings, others) is :ruled_out(_) {
      fail Blocked { first, rivals: rivals_of(others, record) }
    }
  }

  Placement { layout, is_smallest } = place(record, orderings.tree, verdicts)
  if record.first is some(first) and layout.bytes[first.field].start != 0 {
    panic("the first field is at offset 0")
  }

  // Searches are bounded, so the one without a first field may begin with it too, and do better.
  if record.first is some(first) and not has_no_padding_to_save(layout, record) {
    free = plan(record.without_first())
    if free.layout.bytes[first.field].start == 0 and free.layout.size < layout.size { return free }
  }

  outcomes = checked_outcomes(layout, record, verdicts)
  Plan { layout, outcomes, is_smallest }
}

fn all_others(record: Record, field: FieldId) -> Group {
  require field < record.fields.size
  claim not result.members.has(field)
  claim every id in 0..record.fields.size {
    id == field or any member in result.members { member == id }
  }

  members =
    List.filled_by(record.fields.size - 1, id => FieldId(if id < field { id } else { id + 1 }))
  Group { name: "", members }
}

// Returns the conflicting set that the group would have if it ranked last. It has to have one.
fn rivals_of(group: Group, record: Record) -> List<Rank> {
  claim succeeds and every offsets: [Int] {
    not (record.can_have(offsets)
      and group.is_whole_at(offsets)
      and are_whole_at(result, record, offsets))
  }

  extended = Record { fields: record.fields, groups: record.groups + [group] }
  outcomes = plan(extended).outcomes
  outcomes[record.groups.size].conflict?.rivals else panic("the kept groups rule this one out")
}

// Whether every group that's whole would be in the listed order too.
spec fn is_whole_as_listed(record: Record, outcomes: [Outcome]) -> Bool {
  every rank, group in record.groups {
    if rank < outcomes.size and outcomes[rank].ranges.size == 1 { group.is_whole_as_listed() }
  }
}
