// The command's options, files and streams. What it says about a record is tested in
// main_reports.tests, main_headers.tests and main_mistakes.tests.
import server/scenarios { CommandResult, start_command }
import ./tool { error_exit, run_tool }

with scenarios

const pair = "field b 4 4\nfield a 1 1\ngroup both a b\n"

test "the record is read from a file or from standard input" {
  stdout = """
    size 8, alignment 4, padding 3 (the least possible)

    offset    size   align  field
         0       4       4  b
         4       1       1  a
         5       3          (padding)

    group both: whole, bytes 0..5

    """
  expected = CommandResult { stdout }
  expect run_tool("pair", files: [("pair", pair)]) == expected
  expect run_tool("", pair) == expected
  expect run_tool("-", pair) == expected
}

test "--help gives the form of a field's line" {
  expect run_tool("--help").stdout.contains("field NAME SIZE ALIGNMENT")
}

test "a missing file or a second one exits with 2" {
  expect run_tool("x") == error_exit(2, `"x": no such file or folder`)
  expect run_tool("--header conn missing.txt")
    == error_exit(2, `"missing.txt": no such file or folder`)
  expect run_tool("pair pair", files: [("pair", pair)]).exit_code == 2
}

test "a bad NAME exits with 2, whatever the record" {
  expect run_tool("--header 2fast", "field id 4 4\n")
    == error_exit(2, "'2fast' can't be a name in a header: it begins with a digit")
  expect run_tool("--header bool", "nonsense")
    == error_exit(2, "'bool' can't be a name in a header: it's a keyword of C")
  expect run_tool("pair --header", files: [("pair", pair)]).exit_code == 2
}

test "a reader that goes away ends the tool with 141" {
  scenarios.run(main, autostart: false, files: [("pair", pair)], () => {
    process = start_command("pair")
    process.close_output()
    expect process.wait_for_exit(1m) == 141
  })
}
