// Why a group that's whole as listed has one run in the listed order.
part of placement

proof fn one_run_if_whole_as_listed(listed: Layout, group: record.Group) {
  require every position, id in listed.order { id == position }
  claim if group.is_whole_as_listed() { listed.runs(group.members).size <= 1 }

  runs = listed.runs(group.members)
  if group.is_whole_as_listed() and runs.size > 1 {
    prove group.members.has(listed.order[runs[0].last])
    prove group.members.has(listed.order[runs[1].first])
    prove group.members.has(runs[0].last + 1)
  }
}
