// The parts of a record's description that go into a C header as they're written.

// A declaration has `words` before the field's name and `bounds` after it, as in `char * names[2]`.
pub data CType { words: Text, bounds: Text }

// Reads a type such as `const char * [ROWS][4]`, which has been split at its spaces.
pub fn parse_type(parts: [Str]) -> CType? {
  text = parts.join(" ")
  bounds_start = text.find_or_end('[')
  words = text[..bounds_start].trim_end()
  bounds = text[bounds_start..]

  first = try words.bytes.first()
  if not (first.is_letter() or first == '_') { return none }
  if not words.bytes.all(byte => is_name_byte(byte) or byte is '*' | ' ') { return none }
  if not are_bounds(bounds) { return none }
  CType { words, bounds }
}

fn are_bounds(text: Str) -> Bool {
  if text.is_empty() { return true }
  inside = text.strip_prefix("[")?.strip_suffix("]") else return false
  inside.split_text("][").all(bound => is_word(bound))
}

fn is_word(text: Str) -> Bool { not text.is_empty() and text.bytes.all(is_name_byte) }
fn is_name_byte(byte: u8) -> Bool { byte.is_letter() or byte.is_digit() or byte == '_' }
