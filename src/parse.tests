import random

test "reads fields, groups, comments and blank lines" {
  input =
    "\u{feff}# Header\r\ngroup late b a # both\r\n\r\n\tfield a 4 4\r\nfield  b 3 64#c\ngroup a a"
  expect parse(input) == Record {
    fields: [Field { name: "a", size: 4, align: 4 }, Field { name: "b", size: 3, align: 64 }],
    groups: [Group { name: "late", members: [0, 1] }, Group { name: "a", members: [0] }],
  }
}

// Returns what the user is told about a line that follows one good field.
fn complaint(line: [u8]) -> Text {
  _ = parse(concat(["field a 1 1\n", line])) catch e { return e.message() }
  "accepted"
}

const field_form = "expected 'field NAME SIZE ALIGNMENT', which may end with 'as TYPE'"

test complaint {
  "feild b 1 1"          => "line 2: expected 'field', 'group' or 'first', but found 'feild'"
  "field b 1"            => "line 2: {field_form}"
  "field b 1 1 1"        => "line 2: {field_form}"
  "field a 1 1"          => "line 2: there's already a field named 'a'"
  "field b 0 1"          => "line 2: a size is a number of bytes from 1 to 2^56, not '0'"
  "field b -1 1"         => "line 2: a size is a number of bytes from 1 to 2^56, not '-1'"
  "field b 1 0"          => "line 2: an alignment is a power of two from 1 to 2^56, not '0'"
  "field b 1 12"         => "line 2: an alignment is a power of two from 1 to 2^56, not '12'"
  "field b\u{1b} 1 1"    => "line 2: a name can't contain a control character"
  "group g\u{1b} a"      => "line 2: a name can't contain a control character"
  "group g\u{b}a a"      => "line 2: a name can't contain a control character"
  "group g"              => "line 2: expected 'group NAME FIELD...', with at least one field"
  "group g a b"          => "line 2: there's no field named 'b'"
  "group g a a"          => "line 2: the group lists 'a' twice"
  "group g a\ngroup g a" => "line 3: there's already a group named 'g'"
  "first"                => "line 2: expected 'first FIELD', with just one field"
  "first # a"            => "line 2: expected 'first FIELD', with just one field"
  "first a a"            => "line 2: expected 'first FIELD', with just one field"
  "first b"              => "line 2: there's no field named 'b'"
  "first a\n\nfirst a"   => "line 4: there's already a 'first' line"
  "field größe 1 1"      => "accepted"
}

test "of a line's mistakes, its form's come first, then its name's, and then the rest" {
  (line, mistake) = each(
    ("field a\u{1b} 0 3 char", Mistake.malformed_field),
    ("field a\u{1b} 0 3 as (", :bad_type("(")),
    ("field a\u{1b}\u{a0} 0 3", :unprintable_name),
    ("field a\u{a0}\u{1b} 0 3", :space_in_name("a\u{a0}\u{1b}", '\u{a0}')),
    ("field (padding) 0 3", :field_named_as_gap),
    ("field a 0 3", :repeated_field("a")),
    ("field c 0 3", :bad_size("0")),
    ("field c {max_bytes} 3", :bad_alignment("3")),
    ("group a\u{1b}", :malformed_group),
    ("group a\u{1b} b b c", :unprintable_name),
    ("group g b b c", :repeated_group("g")),
    ("group a b b c", :unknown_field("c")),
    ("group a b b", :repeated_member("b")),
  )
  expect parse("field a 1 1\nfield b 1 1\ngroup g a\n{line}") fails invalid
    and invalid == :on_line(4, mistake)
}

test "for a header, a name that C doesn't allow is reported before any other fault in it" {
  (line, name) = each(("field (padding) 0 3", "(padding)"), ("group g\u{1b} c", "g\u{1b}"))
  expect parse(line, needs_c_names: true) fails invalid
    and invalid == :on_line(1, :bad_c_name(name, :not_a_word))
}

test "a first line may stand above its field, which may be named first" {
  record = parse("field a 1 1\n\n  first\tfirst# the tag\nfield first 1 1")
  expect record.first == First { field: 1, line_number: 3 }
}

test "a group is accepted just if it contains any field that has its name" (seed: u64) {
  var rng = random.new(seed)
  names = ["a", "b", "c", "d"]
  name = ["a", "b", "c", "d", "A", "ab"][rng.below(6)]
  members = rng.sample(names, 1 + rng.below(4))
  var text_lines = names.map(field => "field {field} 1 1")
  rng.shuffle(edit text_lines)
  at = rng.below(5)
  text_lines.insert(at, "group {name} {members.join(" ")}")

  record = parse(text_lines.join("\n"), needs_c_names: rng.chance(0.5)) catch e {
    expect names.has(name) and not members.has(name)
    expect e.message().starts_with("line {at + 1}: '{name}' ")
    return
  }

  expect members.has(name) or not names.has(name)
  expect record.groups[0].members.size == members.size
}

test "a field's line may end with a type, and with nothing else" {
  expect parse("field as 16 8 as char\t*  [2] # two").fields[0].c_type
    == CType { words: "char *", bounds: "[2]" }
  expect complaint(each("field b 1 1 as", "field b 1 1 char", "field b 1 1 AS char"))
    == "line 2: {field_form}"
  expect complaint("field b 8 8 as void (*)(void)")
    == "line 2: expected a type such as 'char *' or 'int[ROWS][4]', but found 'void (*)(void)'"
}

test "a line of the wrong form is told every word that its fullest form has" {
  form = each("field NAME SIZE ALIGNMENT as TYPE", "group NAME FIELD", "first FIELD")
  keyword = form.cut(' ').0
  var told_count = 0
  for ending in ["", "b", "b 1", "b 1 1 char", "b 1 1 as", "b 1 1 : char", "b 1 1 const char *"] {
    told = complaint("{keyword} {ending}")
    if not told.contains("expected") { continue }
    told_count += 1
    for word in form.words() { expect told.split_in(ascii_set(" '.")).has(word) }
  }

  expect told_count >= 2
}

test "only a comment may hold bytes that aren't UTF-8" {
  expect complaint([0xff]) == "line 2: the line isn't UTF-8"
  expect complaint(['#', 0xff]) == "accepted"
}

// The characters outside ASCII that have Unicode's White_Space property.
table is_white_space(code: Int) -> Bool {
  0x85 or 0xa0 or 0x1680 or 0x2000..=0x200a => true
  0x2028 or 0x2029 or 0x202f or 0x205f or 0x3000 => true
  else                                      => false
}

test "no name has white space, though a comment may, and other printable characters are allowed" {
  (prefix, suffix) = each(("", ""), ("x", ""), ("", "y"), ("x", "y"))
  for code in 0x80..0x3100 {
    char = Char.of(u32(code)) else panic("the surrogates come later")
    name = "{prefix}{char}{suffix}"
    is_allowed = not is_white_space(code) and not char.is_unsafe_to_print()
    for line in ["field {name} 1 1", "group {name} a"] {
      expect complaint(line).starts_with(if is_allowed { "accepted" } else { "line 2: a name " })
      expect complaint("# {line}") == "accepted"
    }
  }
}

test "a comment ends at a carriage return" {
  record = parse("field a 1 1 # flag\rfield b 8 8\rgroup g a b\r")
  expect record.fields.size == 2 and record.groups.size == 1
}

test "comments and the kind of line break change neither the record nor a line's number" (
  seed: u64,
) {
  var rng = random.new(seed), text = ""
  declarations = ["group g b a", "field a 1 1", " ", "field b 8 8", "field c 2 2", "group h c"]
  for line in declarations {
    comment = ["", "#", " # field d 1 1"][rng.below(3)]
    line_break = ["\n", "\r\n", "\r"][rng.below(3)]
    text.add("{line}{comment}{line_break}")
  }

  expect parse(text) == parse(declarations.join("\n"))
  expect parse(text + "field") fails :on_line(7, :malformed_field)
}

test "a record needs a field" { expect parse("# nothing\n") fails :no_fields }

test "a record is refused if some order of it would be too large" {
  too_large = "line 2: with padding, the record could exceed 2^56 bytes"
  expect complaint("field b {max_bytes - 1} 1") == "accepted"
  expect complaint("field b {max_bytes} 1") == too_large
  expect complaint("field b 1 {max_bytes}") == too_large
  expect parse("field a 1 99999999999999999999") fails :on_line(1, :bad_alignment(_))
}
