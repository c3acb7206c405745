// Reads drawn headers back, and checks them against the report for the same input.
import random
import ./parse { parse }
import ./plan { plan }
import ./read_back { Row, between, description, read_table }
import ./record { Group }
import ./samples { random_fields, random_record, with_any_first, with_types }

// Checks that there's a member for each of the report's rows, and no other.
fn expect_members(record: Record, rows: [Row], lines: [Str]) {
  expect lines.size == rows.size
  for at, row in rows {
    size = row.end - row.start
    if row.field is some(id) {
      field = record.fields[id]
      words = field.c_type?.words else "unsigned char"
      bounds = field.c_type?.bounds else "[{size}]"
      expect lines[at] == "  _Alignas({field.align}) {words} {field.name}{bounds};"
    } else {
      name = between(lines[at], "  unsigned char ", "[{size}];")
      plain = "padding_{row.start}"
      expect name == plain + "_".repeat(name.size - plain.size)
      for length in plain.size..=name.size {
        expect record.fields.any(field => field.name == name[..length]) == (length < name.size)
      }
    }
  }
}

// The numbers in a line of C, in order.
fn numbers_in(line: Str) -> List<Int> {
  line.split_in(ascii_set(" ,()")).filter_map(word => word.to_int())
}

// Checks that the record has an assertion, and then each member that's declared, whatever it is.
fn expect_assertions(record: Record, rows: [Row], members: [Str], lines: [Str]) {
  align = record.fields.map(field => field.align).max() else 1
  expect numbers_in(lines[0]) == [rows[rows.size - 1].end, align]

  expect lines.size == 1 + members.size
  for at, row in rows {
    name = members[at].trim_suffix(";").cut('[').0.words().last() else panic("a member has a name")
    expect lines[1 + at].contains(", {name}) == {row.start} && ")
    expect lines[1 + at].contains("->{name}) == {row.end - row.start}, ")
  }
}

// Returns the bytes that each call of memset, memcpy or memcmp touches, in the order of the calls.
fn blocks_of(function: Str, section: Str) -> List<(Int, Int)> {
  section.lines().filter(line => line.contains("{function}((")).map(line => {
    numbers = numbers_in(line)
    expect numbers[1] == if function == "memset" { 0 } else { numbers[0] }
    (numbers[0], numbers[0] + numbers[2])
  })
}

fn expect_operations(group: Group, rows: [Row], section: Str) {
  ranges = section.cut('\n').0.split_in(ascii_set(" ,;")).filter(word => word.contains(".."))
  written = blocks_of("memset", section)
  expect blocks_of("memcpy", section) == written
  expect ranges.join(" ") == written.map(((start, end)) => "{start}..{end}").join(" ")

  var stretches = List<(Int, Int)>(), was_own = false
  for row in rows {
    is_own = row.field is some(id) and group.members.has(id)
    if is_own {
      expect written.any(((start, end)) => start <= row.start and row.end <= end)
      if not was_own { stretches.push((row.start, row.end)) }
      stretches[stretches.size - 1].1 = row.end
    } else if row.field is not none {
      expect written.all(((start, end)) => end <= row.start or row.end <= start)
    }

    was_own = is_own
  }

  expect blocks_of("memcmp", section) == stretches
}

// Returns the comment that each group should have, from the report's lines about the groups.
fn comments_for(lines: [Str]) -> List<Text> {
  var comments = List<Text>()
  for line in lines {
    if line.starts_with("group ") { comments.push(line) }
    if line.starts_with("  conflicts ") { comments[comments.size - 1].add("; {line.trim()}") }
  }

  comments
}

fn expect_true_header(edit rng: random.Rng, record: Record) {
  input = description(edit rng, record)
  plain = parse(input)
  report_text = report.render(plain, plan(plain))
  reported = report_text.split_text("\n\n").list()
  rows = read_table(record, reported[1])

  parsed = parse(input, needs_c_names: true)
  text = render("s", parsed, plan(parsed))
  sections = text.split_text("\n\n").list()
  expect sections.size == 4 + record.groups.size and sections.last() == "#endif\n"

  members = between(sections[1], "/* {reported[0]} */\nstruct s \{\n", "\n};")
  expect_members(record, rows, members.lines())
  expect_assertions(record, rows, members.lines(), sections[2].lines())

  comments = comments_for((reported.get(2) else "").lines())
  for rank, group in record.groups {
    expect sections[3 + rank].starts_with("/* {comments[rank]} */\n")
    expect_operations(group, rows, sections[3 + rank])
  }
}

test "a header has the report's layout, and its operations touch the right bytes" (seed: u64) {
  var rng = random.new(seed)
  field_count = 1 + rng.below(20)
  record = random_record(edit rng, field_count, rng.below(20))
  expect_true_header(edit rng, with_types(edit rng, record))
}

test "a header matches the report when the offsets are huge" (seed: u64) {
  var rng = random.new(seed)
  drawn = random_record(edit rng, 12, rng.below(10))
  record = Record { ..drawn, fields: random_fields(edit rng, 12, 1 << 50) }
  expect_true_header(edit rng, record)
}

test "a header matches the report when a field has to come first" (seed: u64) {
  var rng = random.new(seed)
  field_count = 1 + rng.below(20)
  drawn = random_record(edit rng, field_count, rng.below(20))
  expect_true_header(edit rng, with_any_first(edit rng, drawn))
}

test "a header matches the report when fields have the names that the gaps would get" (seed: u64) {
  var rng = random.new(seed)
  var record = random_record(edit rng, 12, rng.below(10))
  gaps = plan(record).layout.slots().filter(slot => slot.field is none)
  for index, gap in gaps.first_items(3) {
    for count in 0..4 {
      if rng.chance(0.2) { continue }
      record.fields[index * 4 + count].name = "padding_{gap.bytes.start}{"_".repeat(count)}"
    }
  }

  expect_true_header(edit rng, record)
}
