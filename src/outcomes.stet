// Works out each group's ranges in a layout, explains each split, and checks the explanations.
import ./conflict { Conflict }
import ./evidence { find_evidence }
import ./layout { ByteRange, Layout }
import ./overlaps { Overlaps }
import ./ranking { Verdict }
import ./record { Rank, Record }
import ./rivals { find_rivals }

part proofs/outcomes

// Where a group's bytes are. It has a conflict just if it was split.
pub data Outcome { ranges: List<ByteRange>, conflict: Conflict? }

// Whether the group is whole, or else can't be whole alongside whole groups of higher rank.
pub spec fn is_whole_or_ruled_out(record: Record, outcomes: [Outcome], rank: Int) -> Bool {
  0 <= rank < outcomes.size and match outcomes[rank].conflict {
    none => outcomes[rank].ranges.size == 1
    some(conflict) => conflict.split == rank
      and conflict.is_real(record)
      and conflict.is_explained(record)
      and every rival in conflict.rivals { rival < rank and outcomes[rival].ranges.size == 1 }
  }
}

// Returns the outcomes by rank. The layout has to keep the kept groups whole.
pub fn checked_outcomes(layout: Layout, record: Record, verdicts: [Verdict]) -> List<Outcome> {
  proved require layout.holds(record.fields)
  claim result.size == record.groups.size
  claim every rank, group in record.groups { layout.is_covered(group.members, result[rank].ranges) }
  claim every rank, group in record.groups { layout.is_fitted(group.members, result[rank].ranges) }
  claim every rank, outcome in result { (outcome.conflict is none) == (verdicts[rank] is :kept) }
  claim every rank in 0..record.groups.size { is_whole_or_ruled_out(record, result, rank) }
  claim every outcome in result {
    if outcome.conflict is none { outcome.ranges.size == 1 } else { outcome.ranges.size > 1 }
  }

  outcomes = find_outcomes(layout, record, verdicts)
  for rank in 0..outcomes.size {
    if not is_justified(record, outcomes, rank) { panic("a group is split only by a conflict") }
  }

  // If a group with a conflict had one range, this layout would show that the conflict isn't real.
  prove every rank, outcome in outcomes {
    if outcome.conflict is not none { outcome.ranges.size > 1 }
  } by {
    conflict_means_split(record, layout, outcomes, rank)
  }

  outcomes
}

fn find_outcomes(layout: Layout, record: Record, verdicts: [Verdict]) -> List<Outcome> {
  claim result.size == record.groups.size
  claim every rank, outcome in result { (outcome.conflict is none) == (verdicts[rank] is :kept) }
  claim every rank, group in record.groups { layout.is_covered(group.members, result[rank].ranges) }
  claim every rank, group in record.groups { layout.is_fitted(group.members, result[rank].ranges) }

  runs = record.groups.map(group => layout.runs(group.members))
  kept_runs = List.filled_by(runs.size, rank => if verdicts[rank] is :kept {
    some(runs[rank][0])
  } else {
    none
  })

  var overlaps = Overlaps(record.fields.size, kept_runs), outcomes = List<Outcome>()
  for index, group in record.groups {
    rank = Rank(index)
    var conflict: Conflict? = none
    match verdicts[rank] {
      :kept => overlaps.admit(rank)
      :ruled_out(blockers) => {
        rivals = find_rivals(edit overlaps, runs[rank], blockers.map(id => layout.positions[id]))
        conflict = find_evidence(layout, overlaps, rank, runs[rank], rivals)
      }
    }

    outcomes.push(Outcome { ranges: layout.ranges(group.members), conflict })
  }

  outcomes
}

// This runs on every plan, so that a bug in the tree or the searches can't split a group
// needlessly.
fn is_justified(record: Record, outcomes: [Outcome], rank: Int) -> Bool {
  claim if result { is_whole_or_ruled_out(record, outcomes, rank) }

  conflict = outcomes[rank].conflict else return outcomes[rank].ranges.size == 1
  conflict.split == rank
    and conflict.is_valid(record)
    and conflict.rivals.all(rival => rival < rank and outcomes[rival].ranges.size == 1)
}
