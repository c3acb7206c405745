// Decides which groups stay whole, and lays the record out.
import ./arrange { arrange }
import ./conflict { Conflict }
import ./evidence { find_evidence }
import ./layout { ByteRange, Layout, little_padding_is_least }
import ./orderings { Orderings }
import ./overlaps { Overlaps }
import ./record { FieldId, Group, Rank, Record, packed_size }
import ./rivals { find_rivals }

part proofs/plan

// What became of a group. It has a conflict just if it was split.
pub data Outcome { ranges: List<ByteRange>, conflict: Conflict? }

pub data Plan {
  layout: Layout,

  // By rank.
  outcomes: List<Outcome>,

  // Whether it's certain that no smaller layout keeps the same groups whole.
  is_smallest: Bool,
}

pub fn plan(record: Record) -> Plan {
  claim result.layout.holds(record.fields) and result.layout.is_aligned_for(record.fields)
  claim result.outcomes.size == record.groups.size
  claim every rank, group in record.groups {
    result.layout.is_covered(group.members, result.outcomes[rank].ranges)
      and result.layout.is_fitted(group.members, result.outcomes[rank].ranges)
  }

  claim if result.layout.size - record.fields.sum(field => field.size) < result.layout.align {
    result.is_smallest and result.layout.is_least_of_all(record.fields)
  }

  claim if is_whole_as_listed(record, result.outcomes) {
    is_listed_or_smaller(result.layout, record)
  }

  // These hold because every plan is checked before it's returned.
  claim every rank in 0..record.groups.size { is_whole_or_ruled_out(record, result.outcomes, rank) }
  claim every outcome in result.outcomes {
    if outcome.conflict is none { outcome.ranges.size == 1 } else { outcome.ranges.size > 1 }
  }

  var orderings = Orderings(record.fields.size), is_kept = List<Bool>()
  var blockers = List<List<FieldId>>()
  for group in record.groups {
    is_kept.push(orderings.keep_together(group.members))
    blockers.push(orderings.blockers)
    orderings.forget_history()
  }

  arrangement = arrange(orderings.tree, record.fields)
  layout = listed_or(Layout(record.fields, arrangement.order), record, is_kept)
  is_smallest = has_no_padding_to_save(layout, record) or arrangement.is_best
  outcomes = outcomes_in(layout, record, is_kept, blockers)
  for rank in 0..outcomes.size {
    if not is_justified(record, outcomes, rank) { panic("a group is split only by a conflict") }
  }

  prove every rank, outcome in outcomes {
    if outcome.conflict is not none { outcome.ranges.size > 1 }
  } by {
    conflict_means_split(record, layout, outcomes, rank)
  }

  Plan { layout, outcomes, is_smallest }
}

fn has_no_padding_to_save(layout: Layout, record: Record) -> Bool {
  proved require layout.is_aligned_for(record.fields)
  claim if result { layout.is_least_of_all(record.fields) } by {
    little_padding_is_least(layout, record.fields)
  }

  layout.size - record.field_bytes() < layout.align
}

// Whether every group that's whole would be in the listed order too.
spec fn is_whole_as_listed(record: Record, outcomes: [Outcome]) -> Bool {
  every rank, group in record.groups {
    if rank < outcomes.size and outcomes[rank].ranges.size == 1 { group.is_whole_as_listed() }
  }
}

// Whether the layout is smaller than the listed order's, or else has that order and its size.
spec fn is_listed_or_smaller(layout: Layout, record: Record) -> Bool {
  listed_size = packed_size(record.fields, layout.align)
  layout.size < listed_size
    or (layout.size == listed_size and every position, id in layout.order { id == position })
}

// Whether the group is whole, or else can't be whole alongside whole groups of higher rank.
spec fn is_whole_or_ruled_out(record: Record, outcomes: [Outcome], rank: Int) -> Bool {
  0 <= rank < outcomes.size and match outcomes[rank].conflict {
    none => outcomes[rank].ranges.size == 1
    some(conflict) => conflict.split == rank
      and conflict.is_real(record)
      and conflict.is_explained(record)
      and every rival in conflict.rivals { rival < rank and outcomes[rival].ranges.size == 1 }
  }
}

// This runs on every plan, so that a bug in the tree or the searches can't split a group
// needlessly.
fn is_justified(record: Record, outcomes: [Outcome], rank: Int) -> Bool {
  claim if result { is_whole_or_ruled_out(record, outcomes, rank) }

  conflict = outcomes[rank].conflict else return outcomes[rank].ranges.size == 1
  conflict.split == rank
    and conflict.is_valid(record)
    and conflict.rivals.all(rival => rival < rank and outcomes[rival].ranges.size == 1)
}

fn outcomes_in(
  layout: Layout,
  record: Record,
  is_kept: [Bool],
  blockers: [List<FieldId>],
) -> List<Outcome> {
  claim result.size == record.groups.size
  claim every rank, outcome in result { (outcome.conflict is none) == is_kept[rank] }
  claim every rank, group in record.groups { layout.is_covered(group.members, result[rank].ranges) }
  claim every rank, group in record.groups { layout.is_fitted(group.members, result[rank].ranges) }

  runs = record.groups.map(group => layout.runs(group.members))
  kept_runs =
    List.filled_by(runs.size, rank => if is_kept[rank] { some(runs[rank][0]) } else { none })
  var overlaps = Overlaps(record.fields.size, kept_runs), outcomes = List<Outcome>()
  for index, group in record.groups {
    rank = Rank(index)
    var conflict: Conflict? = none
    if is_kept[rank] {
      overlaps.admit(rank)
    } else {
      rivals =
        find_rivals(edit overlaps, runs[rank], blockers[rank].map(id => layout.positions[id]))
      conflict = find_evidence(layout, overlaps, rank, runs[rank], rivals)
    }

    outcomes.push(Outcome { ranges: layout.ranges(group.members), conflict })
  }

  outcomes
}

// Prefers the order that the programmer listed, unless it's larger or splits a kept group.
fn listed_or(take arranged: Layout, record: Record, is_kept: [Bool]) -> Layout {
  proved require is_kept.size == record.groups.size
  proved require arranged.holds(record.fields) and arranged.is_aligned_for(record.fields)
  claim result.holds(record.fields) and result.is_aligned_for(record.fields)
  claim if every rank, group in record.groups { not is_kept[rank] or group.is_whole_as_listed() } {
    is_listed_or_smaller(result, record)
  }

  listed = Layout(record.fields, List.filled_by(record.fields.size, id => FieldId(id)))
  prove listed.order.map(id => record.fields[id]) == record.fields
  if listed.size > arranged.size { return arranged }
  for rank, group in record.groups {
    proof one_run_if_whole_as_listed(listed, group)
    if is_kept[rank] and listed.runs(group.members).size > 1 { return arranged }
  }

  listed
}
