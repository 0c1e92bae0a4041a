// unpack-guests GUESTS --menu FILE --titles FILE --out FOLDER [--tables FILE] [--latest]
import cli
import io
import system
import ./floor_plan
import ./guest_list
import ./menu
import ./report { Output }
import ./sheet
import ./titles

// Turns a household-style guest list into place cards, kitchen totals and questions for the couple.
data Options {
  guests: cli.File,    // the couple's list, as CSV
  menu: cli.File,      // the dishes, as CSV
  titles: cli.File,    // the table of titles, as CSV
  out: cli.File,       // the folder to write to
  tables: cli.File?,   // the tables and their seats, as CSV, in serving order
  latest: Bool,        // count a household once, by its last row
  ignore: List<Text>,  // a column of the list that holds no notes
}

Options is cli.Cli {
  guests as "GUESTS",
  menu as "--menu FILE",
  titles as "--titles FILE",
  out as "--out FOLDER",
  tables as "--tables FILE",
  ignore as "--ignore HEADING"
}

// Each holds the message for the user.
type Failure = bad_input(Text) | write_failed(Text)

fn read_input<T: Owned>(file: cli.File, parse: fn([u8]) -> T fails sheet.Problem) -> T {
  bytes = io.read(file.path()) catch e { fail Failure.bad_input(e.unquoted()) }
  parse(bytes) catch e { fail Failure.bad_input("{file.path()}: {e.message}") }
}

fn save_outputs(outputs: [Output], options: Options) {
  claim if succeeds { io.save never failed and io.save.calls.size == outputs.size }
  claim if succeeds {
    every output in outputs {
      any io.save(_, saved) returned _ { saved == output.contents.bytes }
    }
  }

  folder = options.out.path()
  var inputs: List<cli.File> = [options.guests, options.menu, options.titles]
  if options.tables is some(file) { inputs.push(file) }
  io.make_folders(folder)
  for output in outputs {
    for input in inputs {
      if io.is_same_file(input.path(), "{folder}/{output.name}") {
        fail Failure.bad_input("{input.path()} would be overwritten, so choose another --out")
      }
    }
  }

  for output in outputs { io.save("{folder}/{output.name}", output.contents) }
}

fn run(options: Options) {
  // It only succeeds once it has saved a report on all of the list, just as that was made.
  claim before report.make(entries, _, _, _, keeps_latest) {
    last guest_list.parse returned parsed
      and parsed.entries[..] == entries
      and keeps_latest == options.latest
  }

  claim before save_outputs(outputs, _) {
    last report.make returned made and made.outputs[..] == outputs
  }

  claim if succeeds { save_outputs returned _ }

  dishes = read_input(options.menu, bytes => menu.parse(bytes))
  title_table = read_input(options.titles, bytes => titles.parse(bytes))
  plan = options.tables.map(file => read_input(file, bytes => floor_plan.parse(bytes)))
  list =
    read_input(options.guests, bytes => guest_list.parse(bytes, options.ignore, plan is not none))
  for heading in list.unknown_headings {
    io.print_error(
      "unpack-guests: reading the column \"{heading}\" as notes. --ignore leaves it out."
    )
  }

  made = report.make(list.entries, title_table, dishes, plan, options.latest)
  for each in made.replaced {
    io.print_error("unpack-guests: row {each.row} is replaced by row {each.last_row}")
  }

  save_outputs(made.outputs, options) catch io.Error(e) {
    fail Failure.write_failed("the output is incomplete: {e.unquoted()}")
  }

  Console.print(made.summary)
}

fn report_error(exit_code: u8, message: Str) -> u8 {
  io.report(exit_code, "unpack-guests: {system.unquoted_line(message)}")
}

fn main() -> u8 {
  options = cli.read<Options>("unpack-guests") catch e { return cli.report(e) }
  run(options) catch failure {
    return match failure {
      :bad_input(message) => report_error(2, message)
      :write_failed(message) => report_error(3, message)
    }
  }

  0
}
