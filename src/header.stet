// Writes a layout as a C header, which declares the record and stops the build if it changes.
import ./layout { Layout }
import ./plan { Plan }
import ./record { Field, Record }
import ./report

pub fn render(name: Str, record: Record, plan: Plan) -> Text {
  var out = """
    /* Made by fieldgroups, for C11 to C23. Don't edit it: make it again. */
    #ifndef FIELDGROUPS_{name}
    #define FIELDGROUPS_{name}
    #include <stddef.h>
    #include <stdint.h>
    #include <string.h>

    /* {report.summary(record, plan)} */

    """
  add_declaration(edit out, name, record, plan.layout)
  add_assertions(edit out, name, record, plan.layout)
  out.add("\n#endif\n")
  out
}

// Each gap is a member too, or else a field could be inserted there without moving anything.
fn add_declaration(edit out: Text, name: Str, record: Record, layout: Layout) {
  field_names = Set.of(record.fields.map(field => field.name))
  out.add("struct {name} \{\n")
  for slot in layout.slots() {
    if slot.field is some(id) {
      field = record.fields[id]
      out.add("  _Alignas({field.align}) {declaration(field)};\n")
    } else {
      var padding = "padding_{slot.bytes.start}"
      while field_names.has(padding) { padding.push('_') }
      out.add("  unsigned char {padding}[{slot.bytes.size()}];\n")
    }
  }

  out.add("};\n\n")
}

fn declaration(field: Field) -> Text {
  c_type = field.c_type else return "unsigned char {field.name}[{field.size}]"
  "{c_type.words} {field.name}{c_type.bounds}"
}

fn add_assertions(edit out: Text, name: Str, record: Record, layout: Layout) {
  has_size = "sizeof(struct {name}) == {layout.size}"
  has_alignment = "_Alignof(struct {name}) == {layout.align}"
  out.add("_Static_assert({has_size} && {has_alignment}, \"{name} has changed\");\n")
  for id in layout.order {
    field = record.fields[id]
    out.add("_Static_assert(offsetof(struct {name}, {field.name}) == {layout.bytes[id].start}")
    out.add(" && sizeof(((struct {name} *)0)->{field.name}) == {field.size}")
    out.add(", \"{name}.{field.name} has changed\");\n")
  }
}
