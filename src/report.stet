// Writes a layout for people to read.
import ./conflict { Conflict }
import ./first_field { Blocked }
import ./layout { ByteRange, Layout }
import ./plan { Plan }
import ./record { Group, Record, gap_label }

pub fn render(record: Record, plan: Plan) -> Text {
  var out = "{summary(record, plan)}\n\n"
  add_fields(edit out, record, plan.layout)
  if not record.groups.is_empty() { out.add("\n") }
  for rank, outcome in plan.outcomes {
    add_group(edit out, record, record.groups[rank], outcome.ranges)
    out.add("\n")
    if outcome.conflict is some(conflict) { add_conflict(edit out, record, conflict) }
  }

  out
}

pub fn summary(record: Record, plan: Plan) -> Text {
  layout = plan.layout
  padding = layout.size - record.field_bytes()
  verdict = if plan.is_smallest { "the least possible" } else { "less may be possible" }
  "size {layout.size}, alignment {layout.align}, padding {padding} ({verdict})"
}

// Adds a table with a row for each field, and for each gap.
fn add_fields(edit out: Text, record: Record, layout: Layout) {
  width = max("offset".size, "{layout.size}".size)
  add_row(edit out, width, ["offset", "size", "align"], "field")
  for slot in layout.slots() {
    if slot.field is some(id) {
      field = record.fields[id]
      add_row(edit out, width, ["{slot.bytes.start}", "{field.size}", "{field.align}"], field.name)
    } else {
      add_row(edit out, width, ["{slot.bytes.start}", "{slot.bytes.size()}", ""], gap_label)
    }
  }
}

fn add_row(edit out: Text, width: Int, cells: [Str], name: Str) {
  for cell in cells { out.add("{cell.pad_start(width)}  ") }
  out.add("{name}\n")
}

// Adds the group's line, without its line break.
pub fn add_group(edit out: Text, record: Record, group: Group, ranges: [ByteRange]) {
  out.add("group {group.name}: {if ranges.size == 1 { "whole" } else { "split" }}, bytes")
  for range in ranges { out.add(" {range.start}..{range.end}") }

  field_bytes = group.members.sum(id => record.fields[id].size)
  padding = ranges.sum(range => range.size()) - field_bytes
  if padding > 0 { out.add(", including {padding} of padding") }
}

pub fn conflicts_with(record: Record, conflict: Conflict) -> Text {
  rivals = conflict.rivals.map(rival => record.groups[rival].name[..])
  "conflicts with {listed(rivals, "and")}"
}

fn add_conflict(edit out: Text, record: Record, conflict: Conflict) {
  out.add("  {conflicts_with(record, conflict)}\n")

  fields = conflict.ties.map(tie => record.fields[tie.avoided].name[..])
  out.add("  one of {listed(fields, "and")} must lie between the other two, but\n")
  for tie in conflict.ties {
    groups = tie.links.map(link => record.groups[link.group].name[..])
    out.add(
      "    {record.fields[tie.avoided].name} in the middle would split {listed(groups, "or")}\n"
    )
  }
}

// Says why there's no layout.
pub fn refusal(record: Record, blocked: Blocked) -> Text {
  name = record.fields[blocked.first.field].name
  groups = listed(blocked.rivals.map(rival => record.groups[rival].name[..]), "or")
  "line {blocked.first.line_number}: '{name}' can't come first, since that would split {groups}"
}

// Writes names as in "a, b and c".
fn listed(names: [Str], conjunction: Str) -> Text {
  last = names.size - 1
  if last == 0 { return names[0] }
  "{names[..last].join(", ")} {conjunction} {names[last]}"
}
