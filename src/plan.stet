// Decides which groups stay whole, and lays the record out.
import ./arrange { arrange }
import ./conflict { Conflict }
import ./evidence { find_evidence }
import ./layout { ByteRange, Layout, little_padding_is_least }
import ./overlaps { Overlaps }
import ./ranking { Ranking, Verdict, rank_groups, try_to_keep }
import ./record { FieldId, First, Group, Rank, Record, packed_size }
import ./rivals { find_rivals }

part proofs/plan

// Where a group's bytes are. It has a conflict just if it was split.
pub data Outcome { ranges: List<ByteRange>, conflict: Conflict? }

pub data Plan {
  layout: Layout,

  // By rank.
  outcomes: List<Outcome>,

  // Whether it's certain that no smaller layout keeps the same groups whole, and begins with any
  // field that has to come first.
  is_smallest: Bool,
}

// The first field can't come first unless one of these groups is split, and all of them are kept.
pub data Blocked { first: First, rivals: List<Rank> }

// Whether there's no way to place the first field before all the others with the rivals whole.
spec fn Blocked.is_real(self, record: Record) -> Bool {
  every offsets: [Int] {
    not (record.can_have(offsets)
      and is_lowest(@first.field, offsets)
      and are_whole_at(@rivals, record, offsets))
  }
}

spec fn is_lowest(field: FieldId, offsets: [Int]) -> Bool {
  field < offsets.size and every offset in offsets { offsets[field] <= offset }
}

spec fn are_whole_at(ranks: [Rank], record: Record, offsets: [Int]) -> Bool {
  every rank in ranks {
    rank >= record.groups.size or record.groups[rank].is_whole_at(offsets)
  }
}

// A first field never costs a group. If the kept ones don't let it come first, there's no plan.
pub fn plan(record: Record) -> Plan {
  claim if record.first is none { succeeds }
  claim if succeeds {
    result.layout.holds(record.fields) and result.layout.is_aligned_for(record.fields)
  }

  claim if succeeds { result.outcomes.size == record.groups.size }
  claim if succeeds {
    every rank, group in record.groups {
      result.layout.is_covered(group.members, result.outcomes[rank].ranges)
        and result.layout.is_fitted(group.members, result.outcomes[rank].ranges)
    }
  }

  claim if succeeds
      and result.layout.size - record.fields.sum(field => field.size) < result.layout.align {
    result.is_smallest and result.layout.is_least_of_all(record.fields)
  }

  claim if succeeds and record.may_begin_with(0) and is_whole_as_listed(record, result.outcomes) {
    is_listed_or_smaller(result.layout, record)
  }

  // Naming the field that the layout would begin with anyway never makes the record larger.
  claim if succeeds
      and record.first is some(first)
      and not result.layout.is_least_of_all(record.fields) {
    free = plan(record.without_first()).layout
    if free.bytes[first.field].start == 0 { result.layout.size <= free.size }
  }

  // These hold because every plan is checked before it's returned.
  claim if succeeds and record.first is some(first) { result.layout.bytes[first.field].start == 0 }
  claim if fails blocked { record.first == blocked.first and blocked.is_real(record) }
  claim if succeeds {
    every rank in 0..record.groups.size { is_whole_or_ruled_out(record, result.outcomes, rank) }
  }

  claim if succeeds {
    every outcome in result.outcomes {
      if outcome.conflict is none { outcome.ranges.size == 1 } else { outcome.ranges.size > 1 }
    }
  }

  var Ranking { orderings, verdicts } = rank_groups(record.fields.size, record.groups)

  // A field is at one end just if all the others are together, and any order can be reversed.
  if record.first is some(first) {
    others = all_others(record, first.field)
    if try_to_keep(edit orderings, others) is :ruled_out(_) {
      fail Blocked { first, rivals: rivals_of(others, record) }
    }
  }

  arrangement = arrange(orderings.tree, record.fields, record.first?.field)
  layout = listed_or(Layout(record.fields, arrangement.order), record, verdicts)
  if record.first is some(first) and layout.bytes[first.field].start != 0 {
    panic("the first field is at offset 0")
  }

  // Searches are bounded, so the one without a first field may begin with it too, and do better.
  is_least_of_all = has_no_padding_to_save(layout, record)
  if record.first is some(first) and not is_least_of_all {
    free = plan(record.without_first())
    if free.layout.bytes[first.field].start == 0 and free.layout.size < layout.size { return free }
  }

  is_smallest = is_least_of_all or arrangement.is_best
  outcomes = outcomes_in(layout, record, verdicts)
  for rank in 0..outcomes.size {
    if not is_justified(record, outcomes, rank) { panic("a group is split only by a conflict") }
  }

  prove every rank, outcome in outcomes {
    if outcome.conflict is not none { outcome.ranges.size > 1 }
  } by {
    conflict_means_split(record, layout, outcomes, rank)
  }

  Plan { layout, outcomes, is_smallest }
}

fn all_others(record: Record, field: FieldId) -> Group {
  require field < record.fields.size
  claim not result.members.has(field)
  claim every id in 0..record.fields.size {
    id == field or any member in result.members { member == id }
  }

  members =
    List.filled_by(record.fields.size - 1, id => FieldId(if id < field { id } else { id + 1 }))
  Group { name: "", members }
}

// Returns the conflicting set that the group would have if it ranked last. It has to have one.
fn rivals_of(group: Group, record: Record) -> List<Rank> {
  claim succeeds and every offsets: [Int] {
    not (record.can_have(offsets)
      and group.is_whole_at(offsets)
      and are_whole_at(result, record, offsets))
  }

  extended = Record { fields: record.fields, groups: record.groups + [group] }
  outcomes = plan(extended).outcomes
  outcomes[record.groups.size].conflict?.rivals else panic("the kept groups rule this one out")
}

fn has_no_padding_to_save(layout: Layout, record: Record) -> Bool {
  proved require layout.is_aligned_for(record.fields)
  claim if result { layout.is_least_of_all(record.fields) } by {
    little_padding_is_least(layout, record.fields)
  }

  layout.size - record.field_bytes() < layout.align
}

// Whether every group that's whole would be in the listed order too.
spec fn is_whole_as_listed(record: Record, outcomes: [Outcome]) -> Bool {
  every rank, group in record.groups {
    if rank < outcomes.size and outcomes[rank].ranges.size == 1 { group.is_whole_as_listed() }
  }
}

// Whether the layout is smaller than the listed order's, or else has that order and its size.
spec fn is_listed_or_smaller(layout: Layout, record: Record) -> Bool {
  listed_size = packed_size(record.fields, layout.align)
  layout.size < listed_size
    or (layout.size == listed_size and every position, id in layout.order { id == position })
}

// Whether the group is whole, or else can't be whole alongside whole groups of higher rank.
spec fn is_whole_or_ruled_out(record: Record, outcomes: [Outcome], rank: Int) -> Bool {
  0 <= rank < outcomes.size and match outcomes[rank].conflict {
    none => outcomes[rank].ranges.size == 1
    some(conflict) => conflict.split == rank
      and conflict.is_real(record)
      and conflict.is_explained(record)
      and every rival in conflict.rivals { rival < rank and outcomes[rival].ranges.size == 1 }
  }
}

// This runs on every plan, so that a bug in the tree or the searches can't split a group
// needlessly.
fn is_justified(record: Record, outcomes: [Outcome], rank: Int) -> Bool {
  claim if result { is_whole_or_ruled_out(record, outcomes, rank) }

  conflict = outcomes[rank].conflict else return outcomes[rank].ranges.size == 1
  conflict.split == rank
    and conflict.is_valid(record)
    and conflict.rivals.all(rival => rival < rank and outcomes[rival].ranges.size == 1)
}

fn outcomes_in(layout: Layout, record: Record, verdicts: [Verdict]) -> List<Outcome> {
  claim result.size == record.groups.size
  claim every rank, outcome in result { (outcome.conflict is none) == (verdicts[rank] is :kept) }
  claim every rank, group in record.groups { layout.is_covered(group.members, result[rank].ranges) }
  claim every rank, group in record.groups { layout.is_fitted(group.members, result[rank].ranges) }

  runs = record.groups.map(group => layout.runs(group.members))
  kept_runs = List.filled_by(runs.size, rank => if verdicts[rank] is :kept {
    some(runs[rank][0])
  } else {
    none
  })

  var overlaps = Overlaps(record.fields.size, kept_runs), outcomes = List<Outcome>()
  for index, group in record.groups {
    rank = Rank(index)
    var conflict: Conflict? = none
    match verdicts[rank] {
      :kept => overlaps.admit(rank)
      :ruled_out(blockers) => {
        rivals = find_rivals(edit overlaps, runs[rank], blockers.map(id => layout.positions[id]))
        conflict = find_evidence(layout, overlaps, rank, runs[rank], rivals)
      }
    }

    outcomes.push(Outcome { ranges: layout.ranges(group.members), conflict })
  }

  outcomes
}

// Prefers the order that the programmer listed, unless it begins with the wrong field, is larger or
// splits a kept group.
fn listed_or(take arranged: Layout, record: Record, verdicts: [Verdict]) -> Layout {
  proved require verdicts.size == record.groups.size
  proved require arranged.holds(record.fields) and arranged.is_aligned_for(record.fields)
  claim result.holds(record.fields) and result.is_aligned_for(record.fields)
  claim if record.may_begin_with(0) and every rank, group in record.groups {
    verdicts[rank] is not :kept or group.is_whole_as_listed()
  } {
    is_listed_or_smaller(result, record)
  }

  if not record.may_begin_with(0) { return arranged }
  listed = Layout(record.fields, List.filled_by(record.fields.size, id => FieldId(id)))
  prove listed.order.map(id => record.fields[id]) == record.fields
  if listed.size > arranged.size { return arranged }
  for rank, group in record.groups {
    proof one_run_if_whole_as_listed(listed, group)
    if verdicts[rank] is :kept and listed.runs(group.members).size > 1 { return arranged }
  }

  listed
}
