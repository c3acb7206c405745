// Writes a layout as a C header, which declares the record, stops the build if it changes, and has
// the block operations for each group.
import ./layout { ByteRange, Layout }
import ./plan { Plan }
import ./record { Field, Record }
import ./report

pub fn render(name: Str, record: Record, plan: Plan) -> Text {
  var out = """
    /* Made by fieldgroups, for C11 to C23. Don't edit it: make it again. */
    #ifndef FIELDGROUPS_{name}
    #define FIELDGROUPS_{name}
    #include <stddef.h>
    #include <stdint.h>
    #include <string.h>

    /* {report.summary(record, plan)} */

    """
  members = members_of(record, plan.layout)
  add_declaration(edit out, name, members)
  add_assertions(edit out, name, plan.layout, members)
  for rank, outcome in plan.outcomes {
    group = record.groups[rank]
    out.add("\n/* ")
    report.add_group(edit out, record, group, outcome.ranges)
    if outcome.conflict is some(conflict) { out.add("; {report.conflicts_with(record, conflict)}") }
    out.add(" */\n")
    add_clear(edit out, name, group.name, outcome.ranges)
    add_copy(edit out, name, group.name, outcome.ranges)
    add_equal(edit out, name, group.name, plan.layout.stretches(group.members))
  }

  out.add("\n#endif\n")
  out
}

data Member { name: Text, declaration: Text, bytes: ByteRange }

// Each gap is a member too, or else a field could be inserted there without moving anything.
fn members_of(record: Record, layout: Layout) -> List<Member> {
  field_names = Set.of(record.fields.map(field => field.name))
  layout.slots().map(slot => {
    bytes = slot.bytes
    if slot.field is some(id) {
      field = record.fields[id]
      Member {
        name: field.name,
        declaration: "_Alignas({field.align}) {declaration(field)}",
        bytes,
      }
    } else {
      var name = "padding_{bytes.start}"
      while field_names.has(name) { name.push('_') }
      Member { name, declaration: "unsigned char {name}[{bytes.size()}]", bytes }
    }
  })
}

fn declaration(field: Field) -> Text {
  c_type = field.c_type else return "unsigned char {field.name}[{field.size}]"
  "{c_type.words} {field.name}{c_type.bounds}"
}

fn add_declaration(edit out: Text, name: Str, members: [Member]) {
  out.add("struct {name} \{\n")
  for member in members { out.add("  {member.declaration};\n") }
  out.add("};\n\n")
}

fn add_assertions(edit out: Text, name: Str, layout: Layout, members: [Member]) {
  has_size = "sizeof(struct {name}) == {layout.size}"
  has_alignment = "_Alignof(struct {name}) == {layout.align}"
  out.add("_Static_assert({has_size} && {has_alignment}, \"{name} has changed\");\n")
  for member in members {
    out.add("_Static_assert(offsetof(struct {name}, {member.name}) == {member.bytes.start}")
    out.add(" && sizeof(((struct {name} *)0)->{member.name}) == {member.bytes.size()}")
    out.add(", \"{name}.{member.name} has changed\");\n")
  }
}

fn add_clear(edit out: Text, name: Str, group_name: Str, ranges: [ByteRange]) {
  out.add("static inline void {name}_clear_{group_name}(struct {name} *r) \{\n")
  for range in ranges {
    out.add("  memset((char *)r + {range.start}, 0, {range.size()});\n")
  }

  out.add("}\n")
}

fn add_copy(edit out: Text, name: Str, group_name: Str, ranges: [ByteRange]) {
  out.add("static inline void {name}_copy_{group_name}")
  out.add("(struct {name} *to, const struct {name} *from) \{\n")
  for range in ranges {
    start = range.start
    out.add("  memcpy((char *)to + {start}, (const char *)from + {start}, {range.size()});\n")
  }

  out.add("}\n")
}

// Padding can differ between records whose fields are equal, so this can't use the group's ranges.
fn add_equal(edit out: Text, name: Str, group_name: Str, stretches: [ByteRange]) {
  out.add("static inline int {name}_equal_{group_name}")
  out.add("(const struct {name} *a, const struct {name} *b) \{\n")
  for index, stretch in stretches {
    start = stretch.start
    out.add(if index == 0 { "  return " } else { "\n    && " })
    out.add("memcmp((const char *)a + {start}, (const char *)b + {start}, {stretch.size()}) == 0")
  }

  out.add(";\n}\n")
}
