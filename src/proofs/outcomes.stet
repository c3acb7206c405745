// Why a group that has a conflict has several ranges.
part of outcomes

// The layout is one of the placements that a conflict rules out.
proof fn conflict_means_split(record: Record, layout: Layout, outcomes: [Outcome], rank: Int) {
  require layout.holds(record.fields), outcomes.size == record.groups.size
  require every index, group in record.groups {
    layout.is_covered(group.members, outcomes[index].ranges)
  }

  require is_whole_or_ruled_out(record, outcomes, rank), outcomes[rank].conflict is not none
  claim outcomes[rank].ranges.size > 1

  offsets = layout.bytes.map(field => field.start)
  prove record.can_have(offsets)
  prove every index, group in record.groups {
    if outcomes[index].ranges.size <= 1 { group.is_whole_at(offsets) }
  }
}
