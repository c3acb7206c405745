// Returns the declaration of a field x that has this type.
fn declared(text: Str) -> Text {
  c_type = parse_type(text.words().list()) else return "refused"
  "{c_type.words} x{c_type.bounds}"
}

test declared {
  "uint64_t"          => "uint64_t x"
  "_Bool"             => "_Bool x"
  "unsigned \t short" => "unsigned short x"
  "char**"            => "char** x"
  "char *const"       => "char *const x"
  "const char * [2]"  => "const char * x[2]"
  "char*[0x10]"       => "char* x[0x10]"
  "uint16_t[ROWS][2]" => "uint16_t x[ROWS][2]"
  "int \t [A_1][2]"   => "int x[A_1][2]"
}

test "text that isn't words and then bounds isn't a type" {
  bad_words = ["", "*p", "8bit", "[4]", "void (*)(void)", "int;", "int /* a */", "größe", "a]"]
  bad_bounds = ["[]", "[", "[4", "[4]]", "[[4]]", "[4][]", "[2*3]", "[-1]", "[é]", "[4]x[2]"]
  bad_spaces = ["[ 4]", "[4 ]", "[2 3]", "[4] [2]", "[4] const", "[4]*"]
  for text in bad_words { expect declared(text) == "refused" }
  for bounds in bad_bounds[..] + bad_spaces { expect declared("int{bounds}") == "refused" }
}

test name_fault {
  "_x9"           => none
  "Int"           => none
  "integer"       => none
  "class"         => none
  "asm"           => none
  ""              => :not_a_word
  "next-hop"      => :not_a_word
  "a$"            => :not_a_word
  "größe"         => :not_a_word
  "2fast"         => :leading_digit
  "auto"          => :keyword
  "_Thread_local" => :keyword
  "alignas"       => :keyword
  "typeof_unqual" => :keyword
  "_Decimal64"    => :keyword
}

test suffix_fault {
  "2nd"      => none
  "default"  => none
  "on-reset" => :not_a_word
  "a*/b"     => :not_a_word
}

test "C11 has 44 keywords, and C23 has 15 more" {
  expect c11_keywords.words().count() == 44 and keywords.size == 59
}
