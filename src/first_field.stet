// Lays out a record that has a `first` line, or says which groups are in that field's way.
//
// A field is at one end just if all the others are together, and any order can be reversed. So the
// line acts as one more group, of all the other fields. That ranks last, so it never costs a group.
import ./orderings { Orderings }
import ./outcomes { checked_outcomes }
import ./placement { Placement, has_no_padding_to_save, place }
import ./ranking { Verdict, rank_groups, try_to_keep }
import ./record { FieldId, First, Group, Rank, Record }
import ./tree { Tree }

// The first field can't come first unless one of these groups is split, and all of them are kept.
pub data Blocked { first: First, rivals: List<Rank> }

// Whether there's no way to place the first field before all the others with the rivals whole.
pub spec fn Blocked.is_real(self, record: Record) -> Bool {
  every offsets: [Int] {
    not (record.can_have(offsets)
      and is_lowest(@first.field, offsets)
      and are_whole_at(@rivals, record, offsets))
  }
}

spec fn is_lowest(field: FieldId, offsets: [Int]) -> Bool {
  field < offsets.size and every offset in offsets { offsets[field] <= offset }
}

spec fn are_whole_at(ranks: [Rank], record: Record, offsets: [Int]) -> Bool {
  every rank in ranks {
    rank >= record.groups.size or record.groups[rank].is_whole_at(offsets)
  }
}

// Takes the orderings and the verdicts that the record's groups gave.
pub fn place_with_first(
  record: Record,
  first: First,
  take orderings: Orderings,
  verdicts: [Verdict],
) -> Placement {
  proved require record.first == first and verdicts.size == record.groups.size
  claim if fails blocked { blocked.first == first and blocked.is_real(record) }
  claim if succeeds { result.is_sound(record, verdicts) }
  claim if succeeds { result.layout.bytes[first.field].start == 0 }
  claim if succeeds and place_without_first(record) returns unforced {
    if unforced.layout.bytes[first.field].start == 0 { result.layout.size <= unforced.layout.size }
  }

  forced = force_first(record, first, orderings, verdicts)
  if has_no_padding_to_save(forced.layout, record) { return forced }

  // Searches are bounded, so the one without the line may begin with that field too, and do better.
  unforced = place_without_first(record)
  begins_alike = unforced.layout.bytes[first.field].start == 0
  if begins_alike and unforced.layout.size < forced.layout.size { unforced } else { forced }
}

// Takes the orderings, so that their memory is free again before any second search.
fn force_first(
  record: Record,
  first: First,
  take orderings: Orderings,
  verdicts: [Verdict],
) -> Placement {
  proved require verdicts.size == record.groups.size

  others = all_others(record, first.field)
  verdict = try_to_keep(edit orderings, others)
  if verdict is not :kept {
    fail Blocked { first, rivals: rivals_of(others, record, orderings.tree, verdicts + [verdict]) }
  }

  placement = place(record, orderings.tree, verdicts)
  if placement.layout.bytes[first.field].start != 0 { panic("the first field is at offset 0") }
  placement
}

// Ranks the groups again, so that records that don't come this far needn't keep a second tree.
fn place_without_first(record: Record) -> Placement {
  ranking = rank_groups(record.fields.size, record.groups)
  place(record.without_first(), ranking.orderings.tree, ranking.verdicts)
}

fn all_others(record: Record, field: FieldId) -> Group {
  require field < record.fields.size
  claim not result.members.has(field)
  claim every id in 0..record.fields.size {
    id == field or any member in result.members { member == id }
  }

  members =
    List.filled_by(record.fields.size - 1, id => FieldId(if id < field { id } else { id + 1 }))
  Group { name: "all but the first", members }
}

// Explains why `others` was ruled out as any split is explained, by making it the last group of a
// record with no `first` line. The verdicts have to end with its own.
fn rivals_of(others: Group, record: Record, tree: Tree, verdicts: [Verdict]) -> List<Rank> {
  proved require verdicts.size == record.groups.size + 1
  claim every offsets: [Int] {
    not (record.can_have(offsets)
      and others.is_whole_at(offsets)
      and are_whole_at(result, record, offsets))
  }

  extended = Record { fields: record.fields, groups: record.groups + [others] }
  outcomes = checked_outcomes(place(extended, tree, verdicts).layout, extended, verdicts)
  outcomes[record.groups.size].conflict?.rivals else panic("the kept groups rule this one out")
}
