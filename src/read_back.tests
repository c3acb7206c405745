// Reads the printed report as a user would, and checks that each line is true of the input.
import random
import ./brute_force { expect_conflict_with_none_to_spare }
import ./parse { parse }
import ./plan { plan }
import ./record { Field, FieldId, Group, Record }
import ./report { render }
import ./samples { random_fields, random_record, with_any_first }

// Writes the record as a user would, with the groups' lines scattered among the fields'.
pub fn description(edit rng: random.Rng, record: Record) -> Text {
  var lines = record.fields.map(field => field_line(field)), at = 0
  for group in record.groups {
    var names = group.members.map(id => record.fields[id].name)
    rng.shuffle(edit names)
    at = rng.between(at, lines.size)
    lines.insert(at, "group {group.name} {names.join(" ")}")
    at += 1
  }

  if record.first is some(first) {
    lines.insert(first.line_number - 1, "first {record.fields[first.field].name}")
  }

  lines.join("\n")
}

fn field_line(field: Field) -> Text {
  line = "field {field.name} {field.size} {field.align}"
  c_type = field.c_type else return line
  "{line} as {c_type.words}{c_type.bounds}"
}

fn field_named(record: Record, name: Str) -> FieldId {
  FieldId(record.fields.find_where(field => field.name == name) else panic("no field is {name}"))
}

fn group_named(record: Record, name: Str) -> Int {
  record.groups.find_where(group => group.name == name) else panic("no group is {name}")
}

pub fn between(line: Str, prefix: Str, suffix: Str) -> Str {
  line.strip_prefix(prefix)?.strip_suffix(suffix) else panic("'{line}' isn't '{prefix}…{suffix}'")
}

// Reads a list such as "a, b and c", which mustn't repeat a name.
fn names_in(list: Str, conjunction: Str) -> List<Str> {
  (others, last) = list.cut_text(" {conjunction} ")
  var names = others.split_text(", ").list()
  if last is some(name) { names.push(name) } else { expect names.size == 1 }
  expect names.all(name => names.count(other => other == name) == 1)
  names
}

// A row of the table. Padding has no field.
pub data Row { start: Int, end: Int, field: FieldId? }

// Checks that the rows account for every byte, and give each field once, as it was declared.
pub fn read_table(record: Record, table: Str) -> List<Row> {
  lines = table.lines()
  expect lines[0].words().list().join(" ") == "offset size align field"

  var rows = List<Row>()
  for line in lines[1..] {
    words = line.words().list()
    start = rows.last()?.end else 0
    size = words[1].to_int() else 0
    if words[2] == "(padding)" {
      expect words.join(" ") == "{start} {size} (padding)" and size > 0
      rows.push(Row { start, end: start + size, field: none })
    } else {
      id = field_named(record, words[3])
      field = record.fields[id]
      expect words.join(" ") == "{start} {field.size} {field.align} {field.name}"
      expect start % field.align == 0
      rows.push(Row { start, end: start + size, field: id })
    }
  }

  if record.first is some(first) { expect rows[0].field == first.field }
  ids = List.filled_by(record.fields.size, id => FieldId(id))
  expect rows.filter_map(row => row.field).sorted() == ids
  rows
}

fn padding_in(rows: [Row], start: Int, end: Int) -> Int {
  rows.filter(row => row.field is none and start <= row.start < end).sum(row => row.end - row.start)
}

// Works out a group's line from the table alone.
fn group_line(group: Group, rows: [Row]) -> Text {
  var ranges = List<(Int, Int)>(), is_inside = false
  for row in rows {
    id = row.field else continue
    was_inside = replace(edit is_inside, group.members.has(id))
    if is_inside and was_inside {
      ranges[ranges.size - 1].1 = row.end
    } else if is_inside {
      ranges.push((row.start, row.end))
    }
  }

  verdict = if ranges.size == 1 { "whole" } else { "split" }
  bytes = ranges.map(((start, end)) => "{start}..{end}").join(" ")
  padding = ranges.sum(((start, end)) => padding_in(rows, start, end))
  note = if padding > 0 { ", including {padding} of padding" } else { "" }
  "group {group.name}: {verdict}, bytes {bytes}{note}"
}

// Whether the sets that lack the middle field join the other two. A whole set that lacks a field is
// all on one side of it, so then the middle one can't lie between them without splitting a set.
fn are_joined_around(middle: FieldId, others: [FieldId], sets: [List<FieldId>]) -> Bool {
  var side = Set.of([others[0]])
  for _ in sets {
    for set in sets {
      if not set.has(middle) and set.any(id => side.has(id)) { side.extend(set) }
    }
  }

  side.has(others[1])
}

// Checks the five lines that say why a group is split, given the ranks of the whole ones above it.
fn expect_true_reason(record: Record, split: Int, whole: [Int], lines: [Str]) {
  rivals = names_in(between(lines[0], "  conflicts with ", ""), "and")
    .map(name => group_named(record, name))
  expect rivals.all(rival => whole.has(rival))

  sets = rivals.map(rival => record.groups[rival].members)
  expect_conflict_with_none_to_spare(record.fields.size, record.groups[split].members, sets)

  names = names_in(between(lines[1], "  one of ", " must lie between the other two, but"), "and")
  expect names.size == 3
  three = names.map(name => field_named(record, name))

  var blamed = Set<Int>()
  for at, middle in three {
    list = between(lines[2 + at], "    {names[at]} in the middle would split ", "")
    ranks = names_in(list, "or").map(name => group_named(record, name))
    others = three.filter(id => id != middle)
    expect are_joined_around(middle, others, ranks.map(rank => record.groups[rank].members))
    blamed.extend(ranks)
  }

  expect blamed == Set.of(rivals + [split])
}

fn expect_true_report(edit rng: random.Rng, record: Record) {
  parsed = parse(description(edit rng, record))
  expect parsed == record
  made = plan(parsed)
  report = render(parsed, made)
  sections = report.split_text("\n\n").list()
  expect sections.size == if record.groups.is_empty() { 2 } else { 3 }

  rows = read_table(record, sections[1])
  size = rows[rows.size - 1].end
  align = record.fields.map(field => field.align).max() else 1
  verdict = if made.is_smallest { "the least possible" } else { "less may be possible" }
  expect size % align == 0
  expect sections[0]
    == "size {size}, alignment {align}, padding {padding_in(rows, 0, size)} ({verdict})"

  lines = (sections.get(2) else "").lines()
  var whole = List<Int>(), at = 0
  for rank, group in record.groups {
    expect lines[at] == group_line(group, rows)
    if lines[at].contains(": whole,") {
      whole.push(rank)
      at += 1
    } else {
      expect_true_reason(record, rank, whole, lines[at + 1..at + 6])
      at += 6
    }
  }

  expect at == lines.size
}

test "every line of a report is true of the input" (seed: u64) {
  var rng = random.new(seed)
  field_count = 1 + rng.below(20)
  record = random_record(edit rng, field_count, rng.below(20))
  expect_true_report(edit rng, record)
}

test "every line of a report is true when the offsets are huge" (seed: u64) {
  var rng = random.new(seed)
  drawn = random_record(edit rng, 12, rng.below(10))
  record = Record { ..drawn, fields: random_fields(edit rng, 12, 1 << 50) }
  expect_true_report(edit rng, record)
}

test "every line of a report is true when a field has to come first, and it does" (seed: u64) {
  var rng = random.new(seed)
  field_count = 1 + rng.below(20)
  drawn = random_record(edit rng, field_count, rng.below(20))
  expect_true_report(edit rng, with_any_first(edit rng, drawn))
}

test "no field's row ends as a gap's does, whichever of a report's words is its name" {
  sample = parse("field a 1 1\nfield b 4 4\nfield c 4 4\ngroup x a b\ngroup y b c\ngroup z c a")
  for word in render(sample, plan(sample)).words() {
    input = "field {word} 1 1\nfield wide 4 4\nfirst {word}"
    record = parse(input) catch _ {
      expect word == "(padding)"
      continue
    }

    report = render(record, plan(record))
    labels = report.lines()[3..].map(row => row.words().last())
    expect labels.size == 3 and labels[0] == word and labels[1] != word
  }
}
