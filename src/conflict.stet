// The evidence that some groups can't all be whole, in a form that's easy to check.
//
// Of any three fields, one lies between the other two. But if whole groups lead from one field to
// another, each sharing a field with the next, then they cover everything in between. So there's no
// order if each two of three fields are tied by groups that don't have the third.
import ./record { FieldId, Group, Rank }

// One step of a tie. The group has this field, and the one that the step before led to.
pub data Link { group: Rank, field: FieldId }

// The links lead from one field to another, through groups that don't have `avoided`.
pub data Tie { from: FieldId, to: FieldId, avoided: FieldId, links: List<Link> }

// Each tie starts where the one before it ends, and avoids the field that the next one leads to.
pub data Conflict { ties: [Tie; 3] }

// Returns the groups that the split one conflicts with, by rank.
pub fn Conflict.rivals(self, split: Rank) -> List<Rank> {
  var rivals = @ties.flat_map(tie => tie.links.map(link => link.group))
  rivals.retain(group => group != split)
  rivals.sort()
  rivals.dedup()
  rivals
}

pub fn Conflict.is_valid(self, groups: [Group]) -> Bool {
  (a, b, c) = (@ties[0].from, @ties[1].from, @ties[2].from)
  a != b
    and b != c
    and c != a
    and @ties[0].joins(groups, a, b, avoided: c)
    and @ties[1].joins(groups, b, c, avoided: a)
    and @ties[2].joins(groups, c, a, avoided: b)
}

fn Tie.joins(self, groups: [Group], from: FieldId, to: FieldId, avoided: FieldId) -> Bool {
  var reached = from
  for link in @links {
    group = groups.get(link.group) else return false
    if not group.has(reached) or not group.has(link.field) or group.has(avoided) { return false }
    reached = link.field
  }

  reached == to and @to == to and @avoided == avoided
}
