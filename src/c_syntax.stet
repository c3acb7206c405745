// The parts of a record's description that go into a C header as they're written.

// A declaration has `words` before the field's name and `bounds` after it, as in `char * names[2]`.
pub data CType { words: Text, bounds: Text }

// Reads a type such as `const char * [ROWS][4]`, which has been split at its spaces.
pub fn parse_type(parts: [Str]) -> CType? {
  text = parts.join(" ")
  bounds_start = text.find_or_end('[')
  words = text[..bounds_start].trim_end()
  bounds = text[bounds_start..]

  first = try words.bytes.first()
  if not (first.is_letter() or first == '_') { return none }
  if not words.bytes.all(byte => is_name_byte(byte) or byte is '*' | ' ') { return none }
  if not are_bounds(bounds) { return none }
  CType { words, bounds }
}

fn are_bounds(text: Str) -> Bool {
  if text.is_empty() { return true }
  inside = text.strip_prefix("[")?.strip_suffix("]") else return false
  inside.split_text("][").all(bound => is_word(bound))
}

pub table NameFault | reason: Str {
  not_a_word        | "a name is made of ASCII letters, digits and _"
  leading_digit     | "it begins with a digit"
  keyword           | "it's a keyword of C"
}

pub fn NameFault.message(self, name: Str) -> Text {
  "'{name}' can't be a name in a header: {@reason}"
}

// Says what's wrong with a name, if it can't stand alone in C, as the record's and a field's do.
pub fn name_fault(name: Str) -> NameFault? {
  if not is_word(name) { return :not_a_word }
  if name[0].is_digit() { return :leading_digit }
  if keywords.has(name) { return :keyword }
  none
}

// The same for a group's name, which only ever ends a longer one.
pub fn suffix_fault(name: Str) -> NameFault? {
  if is_word(name) { none } else { :not_a_word }
}

// C17 has the same keywords as C11.
const c11_keywords = """
  auto break case char const continue default do double else enum extern float for goto if inline
  int long register restrict return short signed sizeof static struct switch typedef union unsigned
  void volatile while _Alignas _Alignof _Atomic _Bool _Complex _Generic _Imaginary _Noreturn
  _Static_assert _Thread_local
  """

const added_in_c23 = """
  alignas alignof bool constexpr false nullptr static_assert thread_local true typeof typeof_unqual
  _BitInt _Decimal128 _Decimal32 _Decimal64
  """

const keywords: Set<Text> = Set.of("{c11_keywords} {added_in_c23}".words().map(word => "{word}"))

fn is_word(text: Str) -> Bool { not text.is_empty() and text.bytes.all(is_name_byte) }
fn is_name_byte(byte: u8) -> Bool { byte.is_letter() or byte.is_digit() or byte == '_' }
