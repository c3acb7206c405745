// Lemmas that relate a group's runs and ranges to its being whole.
part of plan

proof fn one_run_if_whole_as_listed(listed: Layout, group: Group) {
  require every position, id in listed.order { id == position }
  claim if group.is_whole_as_listed() { listed.runs(group.members).size <= 1 }

  runs = listed.runs(group.members)
  if group.is_whole_as_listed() and runs.size > 1 {
    prove group.members.has(listed.order[runs[0].last])
    prove group.members.has(listed.order[runs[1].first])
    prove group.members.has(runs[0].last + 1)
  }
}

// The layout is one of the placements that a conflict rules out.
proof fn conflict_means_split(record: Record, layout: Layout, outcomes: [Outcome], rank: Int) {
  require layout.holds(record.fields), outcomes.size == record.groups.size
  require every index, group in record.groups {
    layout.is_covered(group.members, outcomes[index].ranges)
  }

  require is_whole_or_ruled_out(record, outcomes, rank), outcomes[rank].conflict is not none
  claim outcomes[rank].ranges.size > 1

  offsets = layout.bytes.map(field => field.start)
  prove record.can_have(offsets)
  prove every index, group in record.groups {
    if outcomes[index].ranges.size <= 1 { group.is_whole_at(offsets) }
  }
}
