// Decides which groups stay whole: each one that the kept groups above it don't rule out.
import ./orderings { Orderings }
import ./record { FieldId, Group }

// What became of a group. The blockers are fields that stand in its way, if any were noticed, and
// show where to look for the groups that it conflicts with.
pub type Verdict = kept | ruled_out(blockers: List<FieldId>)

// The orderings that keep every kept group whole, and the verdicts by rank.
pub data Ranking { orderings: Orderings, verdicts: List<Verdict> }

pub fn rank_groups(field_count: Size, groups: [Group]) -> Ranking {
  claim result.verdicts.size == groups.size

  var orderings = Orderings(field_count), verdicts = List<Verdict>()
  for group in groups { verdicts.push(try_to_keep(edit orderings, group)) }
  Ranking { orderings, verdicts }
}

// Drops the orderings that split the group, unless that would leave none.
pub fn try_to_keep(edit orderings: Orderings, group: Group) -> Verdict {
  is_kept = orderings.keep_together(group.members)
  orderings.forget_history()
  if is_kept { :kept } else { :ruled_out(orderings.blockers) }
}
