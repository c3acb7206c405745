// Fields and records for the tests, most of them drawn at random.
import random
import ./brute_force { all_but, random_sets }
import ./c_syntax { CType }
import ./orderings { Orderings }
import ./record { Alignment, Field, FieldId, FieldSize, First, Group, Record }

fn new_field(id: Int, size: Int, align: Int) -> Field {
  Field { name: "f{id}", size: FieldSize(size), align: Alignment(align) }
}

// Returns the fields f0, f1 and so on, given each one's size and alignment.
pub fn fields_of(kinds: [(Int, Int)]) -> List<Field> {
  List.filled_by(kinds.size, id => new_field(id, kinds[id].0, kinds[id].1))
}

pub fn ungrouped(kinds: [(Int, Int)]) -> Record { Record { fields: fields_of(kinds), groups: [] } }

// Reads a long list of sizes and alignments, written as in "12/4 1/1".
pub fn kinds_in(text: Str) -> List<(Int, Int)> {
  text.words().map(word => {
    [size, align] = word.split('/').filter_map(digits => digits.to_int())
      else panic("'{word}' isn't SIZE/ALIGNMENT")
    (size, align)
  })
}

// Half the fields are scalars or arrays of them. The rest have any size, as over-aligned fields do.
pub fn random_fields(edit rng: random.Rng, count: Int, largest_align: Int) -> List<Field> {
  List.filled_by(count, id => {
    align = 1 << rng.below(largest_align.bit_width())
    size = if rng.chance(0.5) { align * (1 + rng.below(3)) } else { 1 + rng.below(20) }
    new_field(id, size, align)
  })
}

pub fn random_record(edit rng: random.Rng, field_count: Int, group_count: Int) -> Record {
  sets = random_sets(edit rng, field_count, group_count)
  largest_align = 1 << rng.below(7)
  Record {
    fields: random_fields(edit rng, field_count, largest_align),
    groups: List.filled_by(group_count, rank => Group { name: "g{rank}", members: sets[rank] }),
  }
}

// Scalars, short arrays of them and a few over-aligned fields, in groups of up to six fields.
pub fn ordinary_record(edit rng: random.Rng, field_count: Int) -> Record {
  kinds = [(1, 1), (1, 1), (2, 2), (4, 4), (4, 4), (8, 8), (8, 8), (3, 1), (12, 4), (16, 8)]
  over_aligned = [(16, 16), (4, 8), (20, 16)][rng.below(3)]
  fields = List.filled_by(field_count, id => {
    (size, align) = if rng.chance(0.1) { over_aligned } else { kinds[rng.below(kinds.size)] }
    new_field(id, size, align)
  })

  group_count = rng.below(field_count)
  sets = random_sets(edit rng, field_count, group_count, max_size: 5)
  Record {
    fields,
    groups: List.filled_by(sets.size, rank => Group { name: "g{rank}", members: sets[rank] }),
  }
}

// Returns the same record, with types for about half of its fields.
pub fn with_types(edit rng: random.Rng, record: Record) -> Record {
  var typed = record
  for edit field in typed.fields {
    if rng.chance(0.5) { continue }
    field.c_type = CType {
      words: ["uint64_t", "struct point", "const char *"][rng.below(3)],
      bounds: ["", "[16]", "[ROWS][4]"][rng.below(3)],
    }
  }

  typed
}

// Returns the same record, with a line that puts this field first.
pub fn with_first(record: Record, field: Int, line_number: Int = 1) -> Record {
  Record { ..record, first: First { field: FieldId(field), line_number } }
}

// The same, on any line, for any one of the fields that the kept groups let come first.
pub fn with_any_first(edit rng: random.Rng, record: Record) -> Record {
  count = record.fields.size
  var orderings = Orderings(count)
  for group in record.groups { _ = orderings.keep_together(group.members) }
  var field = rng.below(count)
  while not orderings.keep_together(all_but(count, FieldId(field))) { field = rng.below(count) }
  with_first(record, field, line_number: 1 + rng.below(count + record.groups.size + 1))
}

// Puts first the field that begins a jigsaw or roomy record's hidden order.
pub fn with_hidden_first(record: Record) -> Record {
  with_first(
    record,
    record.fields.find_where(field => field.name == "f0") else panic("there's an f0"),
  )
}

// Returns the same record, with its fields listed in this order.
pub fn relisted(record: Record, order: [FieldId]) -> Record {
  var new_ids = List.filled(order.size, FieldId(0))
  for position, id in order { new_ids[id] = FieldId(position) }
  groups = record.groups.map(group => {
    Group { ..group, members: group.members.map(id => new_ids[id]).sorted() }
  })

  Record { fields: order.map(id => record.fields[id]), groups }
}

// A record that has a hidden order with no padding, in which every group is whole. Most fields are
// as strictly aligned as that order allows, so it's hard to find.
pub fn jigsaw_record(edit rng: random.Rng, field_count: Int, largest_align: Int) -> Record {
  var offset = 0
  fields = List.filled_by(field_count, id => {
    align = if id == 0 or rng.chance(0.8) { offset.gcd(largest_align) } else { 1 }
    step = if id == field_count - 1 {
      largest_align
    } else {
      1 << rng.below(largest_align.bit_width())
    }

    size = (offset + 1 + rng.below(20)).round_up(step) - offset
    offset += size
    new_field(id, size, align)
  })

  groups = List.filled_by(rng.below(field_count / 2), rank => {
    size = min(2 + rng.below(1 << rng.below(7)), field_count)
    first = rng.below(field_count - size + 1)
    Group { name: "g{rank}", members: List.filled_by(size, at => FieldId(first + at)) }
  })

  var order = List.filled_by(field_count, id => FieldId(id))
  rng.shuffle(edit order)
  relisted(Record { fields, groups }, order)
}

// A record that has a hidden order in which each line starts with a field that has to start one,
// and goes on with scalars and arrays until it's at most three quarters full. So it needs just one
// line for each such field. Some neighbors in that order are grouped.
pub fn roomy_record(edit rng: random.Rng, line_count: Int, line_size: Int) -> Record {
  var fields = List<Field>(), groups = List<Group>()
  for _ in 0..line_count {
    var offset = 0
    loop {
      unit = 1 << rng.below(4)
      size = unit * if rng.chance(0.5) { 1 } else { rng.between(1, line_size / 16) }
      align = if offset == 0 { line_size } else { unit }
      if offset.round_up(align) + size > line_size * 3 / 4 { break }

      id = FieldId(fields.size)
      fields.push(new_field(id, size, align))
      if offset > 0 and rng.chance(0.1) {
        groups.push(Group { name: "g{id}", members: [id - 1, id] })
      }

      offset = offset.round_up(align) + size
    }
  }

  var order = List.filled_by(fields.size, id => FieldId(id))
  rng.shuffle(edit order)
  relisted(Record { fields, groups }, order)
}

// A link, 20 to 60 scalars and arrays, a field that starts a page, and a reserve that brings the
// total to whole pages. The link is field 0, and the page's is field 1.
pub fn paged_record(edit rng: random.Rng, page_size: Int) -> Record {
  link = [(16, 8), (8, 8), (4, 4), (1, 1)][rng.below(4)]
  paged_size = if rng.chance(0.5) { page_size / 2 } else { rng.between(1, page_size) }
  var kinds: List<(Int, Int)> = [link, (paged_size, page_size)]
  for _ in 0..rng.between(20, 60) {
    align = min(1 << rng.below(6), 8)
    kinds.push((align * [1, 1, 2, 3, 5, 6, 16, 32, 64][rng.below(9)], align))
  }

  kinds.push((page_size - kinds.sum(((size, _)) => size) % page_size, 1))
  ungrouped(kinds)
}
