// Writes a layout as a C header, which declares the record, stops the build if it changes, and has
// the block operations for each group.
import ./layout { ByteRange, Layout }
import ./plan { Plan }
import ./record { Field, Record }
import ./report

pub fn render(name: Str, record: Record, plan: Plan) -> Text {
  var out = """
    /* Made by fieldgroups, for C11 to C23. Don't edit it: make it again. */
    #ifndef FIELDGROUPS_{name}
    #define FIELDGROUPS_{name}
    #include <stddef.h>
    #include <stdint.h>
    #include <string.h>

    /* {report.summary(record, plan)} */

    """
  add_declaration(edit out, name, record, plan.layout)
  add_assertions(edit out, name, record, plan.layout)
  for rank, outcome in plan.outcomes {
    group = record.groups[rank]
    out.add("\n/* ")
    report.add_group(edit out, record, group, outcome.ranges)
    if outcome.conflict is some(conflict) { out.add("; {report.conflicts_with(record, conflict)}") }
    out.add(" */\n")
    add_clear(edit out, name, group.name, outcome.ranges)
    add_copy(edit out, name, group.name, outcome.ranges)
    add_equal(edit out, name, group.name, plan.layout.stretches(group.members))
  }

  out.add("\n#endif\n")
  out
}

// Each gap is a member too, or else a field could be inserted there without moving anything.
fn add_declaration(edit out: Text, name: Str, record: Record, layout: Layout) {
  field_names = Set.of(record.fields.map(field => field.name))
  out.add("struct {name} \{\n")
  for slot in layout.slots() {
    if slot.field is some(id) {
      field = record.fields[id]
      out.add("  _Alignas({field.align}) {declaration(field)};\n")
    } else {
      var padding = "padding_{slot.bytes.start}"
      while field_names.has(padding) { padding.push('_') }
      out.add("  unsigned char {padding}[{slot.bytes.size()}];\n")
    }
  }

  out.add("};\n\n")
}

fn declaration(field: Field) -> Text {
  c_type = field.c_type else return "unsigned char {field.name}[{field.size}]"
  "{c_type.words} {field.name}{c_type.bounds}"
}

fn add_assertions(edit out: Text, name: Str, record: Record, layout: Layout) {
  has_size = "sizeof(struct {name}) == {layout.size}"
  has_alignment = "_Alignof(struct {name}) == {layout.align}"
  out.add("_Static_assert({has_size} && {has_alignment}, \"{name} has changed\");\n")
  for id in layout.order {
    field = record.fields[id]
    out.add("_Static_assert(offsetof(struct {name}, {field.name}) == {layout.bytes[id].start}")
    out.add(" && sizeof(((struct {name} *)0)->{field.name}) == {field.size}")
    out.add(", \"{name}.{field.name} has changed\");\n")
  }
}

fn add_clear(edit out: Text, name: Str, group_name: Str, ranges: [ByteRange]) {
  out.add("static inline void {name}_clear_{group_name}(struct {name} *r) \{\n")
  for range in ranges {
    out.add("  memset((char *)r + {range.start}, 0, {range.size()});\n")
  }

  out.add("}\n")
}

fn add_copy(edit out: Text, name: Str, group_name: Str, ranges: [ByteRange]) {
  out.add("static inline void {name}_copy_{group_name}")
  out.add("(struct {name} *to, const struct {name} *from) \{\n")
  for range in ranges {
    start = range.start
    out.add("  memcpy((char *)to + {start}, (const char *)from + {start}, {range.size()});\n")
  }

  out.add("}\n")
}

// Padding can differ between records whose fields are equal, so this can't use the group's ranges.
fn add_equal(edit out: Text, name: Str, group_name: Str, stretches: [ByteRange]) {
  out.add("static inline int {name}_equal_{group_name}")
  out.add("(const struct {name} *a, const struct {name} *b) \{\n")
  for index, stretch in stretches {
    start = stretch.start
    out.add(if index == 0 { "  return " } else { "\n    && " })
    out.add("memcmp((const char *)a + {start}, (const char *)b + {start}, {stretch.size()}) == 0")
  }

  out.add(";\n}\n")
}
