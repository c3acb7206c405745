// fieldgroups [--header NAME] [FILE]
//
// Reads the description of a record from the file, or from standard input if there's none.
import cli
import io
import system
import ./c_syntax { name_fault }
import ./header
import ./parse
import ./plan
import ./report

// Orders a record's fields so that each group of them is one unbroken range of bytes.
//
// FILE, or standard input, has a line `field NAME SIZE ALIGNMENT` for each field, and a line
// `group NAME FIELD...` for each group, with the most important group first. A field's line may end
// with `as TYPE`, to give its type in C. A line `first FIELD` puts that field at offset 0.
data Options {
  file: cli.FileOrDash?,
  header_name: Text?,  // print a C header for struct NAME, instead of the report
}

Options is cli.Cli { file as "FILE", header_name as "--header NAME" }

// Prints the message on standard error, with any control characters escaped, and returns the code.
fn report_error(exit_code: u8, message: Str) -> u8 {
  io.report(exit_code, "fieldgroups: {system.unquoted_line(message)}")
}

fn main() -> u8 {
  options = cli.read<Options>("fieldgroups") catch e { return cli.report(e) }
  if options.header_name is some(name) and name_fault(name) is some(fault) {
    return report_error(2, fault.message(name))
  }

  input = io.reader_or_stdin(options.file?.path()).read_all() catch e {
    return report_error(2, "{e}")
  }

  record = parse.parse(input, needs_c_names: options.header_name is not none) catch e {
    return report_error(1, e.message())
  }

  chosen = plan.plan(record) catch e { return report_error(1, report.refusal(record, e)) }
  output = match options.header_name {
    some(name) => header.render(name, record, chosen)
    none => report.render(record, chosen)
  }

  io.with_stdout(add => add(output)) catch e {
    return report_error(3, "the output is incomplete: {e}")
  }

  0
}
