// The records that the command refuses. parse.tests has more of the messages.
import server/scenarios
import ./tool { error_exit, run_tool }

with scenarios

test "a mistake in the record exits with 1" {
  expect run_tool("", "field a 1 1\ngroup g b")
    == error_exit(1, "line 2: there's no field named 'b'")
  expect run_tool("") == error_exit(1, "the record has no fields")
}

test "a mistake in a field is reported before one in a group or a first line above it" {
  expect run_tool("", "first nobody\ngroup key id id\nfield id 4 4\nfield id 4 3\n")
    == error_exit(1, "line 4: there's already a field named 'id'")
}

test "a record that could be too large is refused at the field that makes it so" {
  expect run_tool("", "field tag 1 1\nfield rest 72057594037927936 1\n")
    == error_exit(1, "line 2: with padding, the record could exceed 2^56 bytes")
}

// Types

test "a type that can't go in a header is a mistake, even for a report" {
  refused = run_tool("", "field id 4 4\nfield run 8 8 as void (*)(void)\n")
  expect refused.exit_code == 1 and refused.stdout == "" and refused.stderr.contains("line 2")
}

test "a type without its 'as' isn't refused as if types weren't allowed" {
  expect run_tool(each("", "--header s"), "field id 4 4 uint32_t\n")
    == error_exit(1, "line 1: expected 'field NAME SIZE ALIGNMENT', which may end with 'as TYPE'")
}

// Names

test "a group may have a field's name only if it contains that field" {
  advice = "which isn't in this group: a group's own name comes first"
  (input, message) = each(
    (
      "field sent 8 8\nfield received 8 8\nfield retries 4 4\ngroup sent received retries\n",
      "line 4: 'sent' is the name of a field, {advice}",
    ),
    (
      "field id 4 4\ngroup port id\nfield port 2 2\n",
      "line 2: 'port' is the name of a field, {advice}",
    ),
  )
  expect run_tool(each("", "--header conn"), input) == error_exit(1, message)
}

test "a no-break space after a group's name doesn't hide its first field" {
  input = "field sent 8 8\nfield received 8 8\nfield retries 4 4\ngroup reset\u{a0}sent received retries\n"
  expect run_tool("", input)
    == error_exit(1, "line 4: a name can't contain white space, but 'reset\u{a0}sent' has U+00A0")
  result = run_tool("--header conn", input)
  expect result.exit_code == 1 and result.stdout == "" and result.stderr.contains("line 4: ")
}

test "a field can't have the name that the report gives a gap" {
  result = run_tool(each("", "--header s"), "field id 4 4\nfield (padding) 1 1\n")
  expect result.exit_code == 1 and result.stdout == ""
  expect result.stderr.contains("line 2: '(padding)' ")
}

test "a header needs names that C allows, and the report doesn't" {
  not_a_word = "can't be a name in a header: a name is made of ASCII letters, digits and _"
  (input, message) = each(
    (
      "field id 4 4\nfield signed 1 1\ngroup all id signed\n",
      "line 2: 'signed' can't be a name in a header: it's a keyword of C",
    ),
    (
      "group all 3d\n\nfield 3d 4 4\n",
      "line 3: '3d' can't be a name in a header: it begins with a digit",
    ),
    ("field id 4 4\nfield done 1 1\ngroup on-reset id done\n", "line 3: 'on-reset' {not_a_word}"),
    ("field größe 4 4\n", "line 1: 'größe' {not_a_word}"),
  )
  expect run_tool("--header job", input) == error_exit(1, message)
  expect run_tool("", input).exit_code == 0
}

test "a name with a control character is quoted with an escape" {
  result = run_tool(
    "--header job",
    each("field a\u{1b} 1 1", "field b 4 4\nfield a 1 1\ngroup both a b\ngroup a\u{1b} b"),
  )
  expect result.exit_code == 1 and result.stdout == ""
  expect result.stderr.contains(`'a\x1b' can't be a name`)
}

// A first line

test "a first line has to name one field, once" {
  (input, message) = each(
    (
      "field kind 1 1\nfield id 4 4\ngroup key kind id\nfirst key\n",
      "line 4: there's no field named 'key'",
    ),
    (
      "field kind 1 1\nfirst kind\nfield id 4 4\nfirst kind\n",
      "line 4: there's already a 'first' line",
    ),
    (
      "field kind 1 1\nfield id 4 4\nfirst kind id\n",
      "line 3: expected 'first FIELD', with just one field",
    ),
  )
  expect run_tool("", input) == error_exit(1, message)
}

test "no group is split to put a field first, and no layout is printed without it there" {
  input = """
    field x 4 4
    field y 4 4
    field z 4 4
    first y
    group xy x y
    group yz y z
    group zx z x
    """
  expect run_tool(each("", "--header point"), input)
    == error_exit(1, "line 4: 'y' can't come first, since that would split xy or yz")
}

test "a refused first line doesn't name a group that isn't in its way" {
  input = """
    field x 4 4
    field y 4 4
    field z 4 4
    first y
    group xy x y
    group all x y z
    group yz y z
    """
  expect run_tool("", input)
    == error_exit(1, "line 4: 'y' can't come first, since that would split xy or yz")
}
