// Reads the description of a record. Each line is blank or has one declaration:
//
//   field NAME SIZE ALIGNMENT
//   field NAME SIZE ALIGNMENT as TYPE
//   group NAME FIELD...
//   first FIELD
//
// A # starts a comment. Groups are listed from the most important to the least.
import ./c_syntax { CType, NameFault, name_fault, parse_type, suffix_fault }
import ./record { Alignment, Field, FieldId, FieldSize, First, Group, Record, gap_label, max_bytes }

pub type Mistake =
  | not_utf8
  | unknown_keyword(Text)
  | malformed_field
  | malformed_group
  | malformed_first
  | unprintable_name
  | space_in_name(Text, Char)
  | field_named_as_gap
  | bad_c_name(Text, NameFault)
  | bad_size(Text)
  | bad_alignment(Text)
  | bad_type(Text)
  | repeated_field(Text)
  | repeated_group(Text)
  | repeated_first
  | unknown_field(Text)
  | repeated_member(Text)
  | missing_namesake(Text)
  | too_large

pub type Invalid = no_fields | on_line(line_number: Int, mistake: Mistake)

pub fn Invalid.message(self) -> Text {
  match self {
    :no_fields => "the record has no fields"
    :on_line(line_number, mistake) => "line {line_number}: {mistake.message()}"
  }
}

fn Mistake.message(self) -> Text {
  match self {
    :not_utf8 => "the line isn't UTF-8"
    :unknown_keyword(word) => "expected 'field', 'group' or 'first', but found '{word}'"
    :malformed_field => "expected 'field NAME SIZE ALIGNMENT', which may end with 'as TYPE'"
    :malformed_group => "expected 'group NAME FIELD...', with at least one field"
    :malformed_first => "expected 'first FIELD', with just one field"
    :unprintable_name => "a name can't contain a control character"
    :space_in_name(name, space) =>
      "a name can't contain white space, but '{name}' has U+{Int(space).hex(4).upper_ascii()}"
    :field_named_as_gap => "'{gap_label}' can't be a field's name, since it marks a gap"
    :bad_c_name(name, fault) => fault.message(name)
    :bad_size(word) => "a size is a number of bytes from 1 to 2^56, not '{word}'"
    :bad_alignment(word) => "an alignment is a power of two from 1 to 2^56, not '{word}'"
    :bad_type(text) => "expected a type such as 'char *' or 'int[ROWS][4]', but found '{text}'"
    :repeated_field(name) => "there's already a field named '{name}'"
    :repeated_group(name) => "there's already a group named '{name}'"
    :repeated_first => "there's already a 'first' line"
    :unknown_field(name) => "there's no field named '{name}'"
    :repeated_member(name) => "the group lists '{name}' twice"
    :missing_namesake(name) =>
      "'{name}' is the name of a field, which isn't in this group: a group's own name comes first"
    :too_large => "with padding, the record could exceed 2^56 bytes"
  }
}

// `worst_end` counts the most padding before each field so far, so no order of them ends later.
type SizeBound { worst_end: Size = 0, largest_align: Alignment = 1 }

// Fails if some order of the fields could make the record too large.
fn SizeBound.add_field(edit self, size: FieldSize, align: Alignment) {
  worst_end = @worst_end + (align - 1) + size
  @largest_align = max(@largest_align, align)
  if worst_end.round_up(@largest_align) > max_bytes { fail Mistake.too_large }
  @worst_end = worst_end
}

// The declarations that have been read so far.
type Reader {
  needs_c_names: Bool,
  record: Record = Record { fields: [], groups: [] },
  field_ids: Map<Text, FieldId> = Map(),
  group_names: Set<Text> = Set(),
  size_bound: SizeBound = SizeBound {},
}
  claim every id, field in @record.fields { @field_ids.get(field.name) == id }

// Whether each group that has a field's name contains that field.
spec fn groups_have_namesakes(record: Record) -> Bool {
  every group in record.groups {
    every id, field in record.fields {
      if field.name == group.name {
        any member in group.members { member == id }
      }
    }
  }
}

pub fn parse(input: [u8], needs_c_names: Bool = false) -> Record {
  claim if succeeds { groups_have_namesakes(result) }

  var reader = Reader { needs_c_names }
  var group_lines = List<(Int, Str)>(), first_lines = List<(Int, Str)>()
  for index, bytes in lines(input.strip_prefix("\u{feff}") else input) {
    line_number = index + 1
    line = bytes.cut('#').0.utf8() else fail Invalid.on_line(line_number, :not_utf8)
    match line.words().first() else continue {
      "field" => reader.add_field(line) catch e { fail Invalid.on_line(line_number, e) }
      "group" => group_lines.push((line_number, line))
      "first" => first_lines.push((line_number, line))
      word => fail Invalid.on_line(line_number, :unknown_keyword(word))
    }
  }

  // These lines are read last, so that one can name a field that's declared below it.
  for (line_number, line) in group_lines {
    reader.add_group(line) catch e { fail Invalid.on_line(line_number, e) }
  }

  for (line_number, line) in first_lines {
    reader.set_first(line, line_number) catch e { fail Invalid.on_line(line_number, e) }
  }

  if reader.record.fields.is_empty() { fail Invalid.no_fields }
  take reader.record
}

// A line ends at LF, CR LF or a lone CR. Otherwise a comment could hide what looks like a new line.
fn lines(input: [u8]) -> List<[u8]> {
  input.split('\n').list().flat_map(part => (part.strip_suffix("\r") else part).split('\r').list())
}

fn Reader.add_field(edit self, line: Str) {
  claim @record.groups == old @record.groups

  words = line.words().list()
  [_, name, size_word, align_word, ..] = words else fail Mistake.malformed_field
  c_type = parse_ending(words[4..])
  @check_new_name(:field, name)
  size = parse_size(size_word) else fail Mistake.bad_size(size_word)
  align = parse_alignment(align_word) else fail Mistake.bad_alignment(align_word)
  @size_bound.add_field(size, align)

  @field_ids[name] = FieldId(@record.fields.size)
  @record.fields.push(Field { name, size, align, c_type })
}

// Reads the words after a field's alignment.
fn parse_ending(words: [Str]) -> CType? {
  if words.is_empty() { return none }
  ["as", _, ..] = words else fail Mistake.malformed_field
  parse_type(words[1..]) else fail Mistake.bad_type(words[1..].join(" "))
}

fn Reader.add_group(edit self, line: Str) {
  claim if groups_have_namesakes(old @record) { groups_have_namesakes(@record) }

  words = line.words().list()
  [_, name, _, ..] = words else fail Mistake.malformed_group
  @check_new_name(:group, name)

  var members = List<FieldId>()
  for word in words[2..] {
    members.push(@field_ids.get(word) else fail Mistake.unknown_field(word))
  }

  members.sort()
  for i in 1..members.size {
    if members[i - 1] == members[i] {
      fail Mistake.repeated_member(@record.fields[members[i]].name)
    }
  }

  @check_namesake(name, members)
  _ = @group_names.add(name)
  @record.groups.push(Group { name, members })
}

fn Reader.set_first(edit self, line: Str, line_number: Int) {
  if @record.first is not none { fail Mistake.repeated_first }
  words = line.words().list()
  [_, name] = words else fail Mistake.malformed_first
  field = @field_ids.get(name) else fail Mistake.unknown_field(name)
  @record.first = First { field, line_number }
}

type NameKind = field | group

// Applies the rules for a name that a line declares. Their order decides which mistake is reported.
fn Reader.check_new_name(self, kind: NameKind, name: Str) {
  if @needs_c_names and c_fault(kind, name) is some(fault) { fail Mistake.bad_c_name(name, fault) }

  // Names are printed as they are, so they mustn't be able to control a terminal. Nor may one look
  // like two words, as it would with a no-break space.
  for char in name.chars {
    if char.is_unsafe_to_print() { fail Mistake.unprintable_name }
    if char.is_space() { fail Mistake.space_in_name(name, char) }
  }

  match kind {
    :field if name == gap_label => fail Mistake.field_named_as_gap
    :field => if @field_ids.has(name) { fail Mistake.repeated_field(name) }
    :group => if @group_names.has(name) { fail Mistake.repeated_group(name) }
  }
}

fn c_fault(kind: NameKind, name: Str) -> NameFault? {
  match kind {
    :field => name_fault(name)
    :group => suffix_fault(name)
  }
}

// This rule has to wait for the group's members. If it's broken, most likely the group's name was
// forgotten, and its first field has been taken for that.
fn Reader.check_namesake(self, name: Str, members: [FieldId]) {
  if @field_ids.get(name) is some(id) and not members.has(id) {
    fail Mistake.missing_namesake(name)
  }
}

fn parse_size(word: Str) -> FieldSize? { FieldSize.of(try word.parse_digits(10)) }
fn parse_alignment(word: Str) -> Alignment? { Alignment.of(try word.parse_digits(10)) }
