// The command line. It exits with 1 if a rating is refused or a logger's file is wrong, with 2 for
// a wrong option or input that can't be read, and with 3 if the output can't be written.
import cli
import io
import system
import ./batches { Batches }
import ./bench
import ./checked_network { CheckedNetwork }
import ./discharge_table { Method }
import ./figures { Figures }
import ./logger_file
import ./logger_folder
import ./output
import ./problems { Invalid, Problem }
import ./quick_reader { NotUtf8, QuickReader }
import ./roster { Roster }
import ./sample_networks { Kind }

const stations_per_sample = 200

// Compiles segmented power-law ratings into discharge tables for loggers.
type Command =
  | compile(file: cli.FileOrDash, Compile)  // write a table for each station in a CSV file
  | bench(file: cli.FileOrDash?)  // time both compilers on these stations, or on made-up networks
  | export(ratings: cli.FileOrDash, Export)  // save each station's table as a file for its logger
  | show(file: cli.File)  // print the table in a logger's file
  | verify(ratings: cli.FileOrDash, dir: cli.File)  // check each station's file against its rating

data Compile {
  out: cli.File?,            // save the tables here, and not on standard output
  method: Method = :direct,  // how to work out the powers
  three_figures: Bool,       // round discharges to three significant figures
}

data Export {
  out: cli.File,             // save the files in this folder
  method: Method = :direct,  // how to work out the powers
  three_figures: Bool,       // round discharges to three significant figures
}

Command is cli.Cli
Compile is cli.Cli { out as "-o --out", method as "--method" }
Export is cli.Cli { out as "-o --out", method as "--method" }

type Failure =
  | refused(source: Text, List<Problem>)
  | damaged(file: Text)
  | bad_input(Text)
  | write_failed(io.Error)

fn figures_for(three_figures: Bool) -> Figures {
  if three_figures { :three } else { :all }
}

// This checks the whole network before anything is written, and compiling can't fail.
fn read_network(file: cli.FileOrDash, figures: Figures) -> CheckedNetwork {
  var reader = QuickReader()
  {
    for chunk in io.reader_or_stdin(file.path()) { reader.add(chunk) }
    reader.finish(figures)
  } catch failure {
    fail match failure {
      io.Error(e) => Failure.bad_input("{e}")
      NotUtf8(_) => Failure.bad_input("{file.text()} isn't UTF-8")
      Invalid(e) => Failure.refused(file.text(), e.problems)
    }
  }
}

// Reports the stations that are withheld, and returns the roster for a command to list.
fn read_roster(file: cli.FileOrDash, figures: Figures) -> Roster {
  bytes = io.reader_or_stdin(file.path()).read_all() catch e { fail Failure.bad_input("{e}") }
  text = bytes.utf8() else fail Failure.bad_input("{file.text()} isn't UTF-8")
  roster = Roster(text, figures) catch e { fail Failure.refused(file.text(), e.problems) }
  report_problems(file.text(), roster.problems)
  roster
}

// Fails if writing to `out` would overwrite the ratings. Either stream may have been redirected to
// a file. They may also be one terminal, which is fine.
fn protect_ratings(file: cli.FileOrDash, out: Path) {
  input = io.stat(file.path() else "/dev/stdin") catch e { fail Failure.bad_input("{e}") }
  target = io.stat(out) catch e { fail Failure.write_failed(e) }
  (some(ratings), some(tables)) = (input, target) else return
  if ratings.kind is :file and ratings.is_same_file(tables) {
    fail Failure.bad_input("the tables would overwrite the ratings")
  }
}

fn compile(file: cli.FileOrDash, options: Compile) {
  protect_ratings(file, options.out?.path() else "/dev/stdout")
  batches = Batches(read_network(file, figures_for(options.three_figures)), options.method)
  {
    if options.out is some(out) { output.save(batches, out.path()) } else { output.print(batches) }
  } catch e {
    fail Failure.write_failed(e)
  }
}

fn print_report(text: Str) {
  io.with_stdout(add => add("{text}\n")) catch e { fail Failure.write_failed(e) }
}

fn time_compilers(file: cli.FileOrDash?) {
  if file is some(named) {
    print_report(bench.run(named.text(), read_network(named, :all).stations()))
    return
  }

  for kind in Kind.all {
    print_report(bench.run(kind.title, sample_networks.stations(kind, stations_per_sample)))
  }
}

// Returns true if no station is withheld.
fn export(file: cli.FileOrDash, options: Export) -> Bool {
  protect_ratings(file, "/dev/stdout")
  (roster, folder) = (read_roster(file, figures_for(options.three_figures)), options.out.path())

  // A link is only followed here, to see whether it leads to the ratings.
  for station in roster.stations {
    protect_ratings(file, logger_folder.path_of(folder, station).any_links())
  }

  logger_folder.export(roster, options.method, folder) catch e { fail Failure.write_failed(e) }
  roster.problems.is_empty()
}

fn show(file: cli.File) {
  bytes = io.reader(file.path()).read_all(logger_file.max_bytes) catch e {
    fail if e.reason is :too_large {
      Failure.damaged(file.text())
    } else {
      Failure.bad_input("{e}")
    }
  }

  contents = logger_file.decode(bytes) else fail Failure.damaged(file.text())
  output.print_table(contents.name, contents.table) catch e { fail Failure.write_failed(e) }
}

// Returns true if no station is withheld, and every file is ok.
fn verify(file: cli.FileOrDash, folder: cli.File) -> Bool {
  claim never uses files except [files.read]

  protect_ratings(file, "/dev/stdout")
  roster = read_roster(file, :all)
  statuses = logger_folder.statuses(roster, folder.path()) catch e { fail Failure.bad_input("{e}") }
  logger_folder.print_statuses(roster, statuses) catch e { fail Failure.write_failed(e) }
  roster.problems.is_empty() and statuses.all(status => status is :ok)
}

// Returns false if the command did its work, but found something wrong.
fn run(command: Command) -> Bool {
  match command {
    :compile(file, options) => compile(file, options)
    :bench(file) => time_compilers(file)
    :export(file, options) => return export(file, options)
    :show(file) => show(file)
    :verify(file, folder) => return verify(file, folder)
  }

  true
}

// Prints the message on standard error, with any control characters escaped.
fn report(message: Str) { Log.line("discharge: {system.unquoted_line(message)}") }

fn report_problems(source: Str, problems: [Problem]) {
  for problem in problems { report("{source}:{problem.line}: {problem.message}") }
}

fn report_failure(failure: Failure) {
  match failure {
    :refused(source, problems) => report_problems(source, problems)
    :damaged(file) => report("{file} is damaged")
    :bad_input(message) => report(message)
    :write_failed(e) => report("the output couldn't be written: {e}")
  }
}

fn exit_code(failure: Failure) -> u8 {
  match failure {
    :refused(_, _) | :damaged(_) => 1
    :bad_input(_) => 2
    :write_failed(_) => 3
  }
}

fn main() -> u8 {
  command = cli.read<Command>("discharge") catch e { return cli.report(e) }
  is_all_well = run(command) catch failure {
    report_failure(failure)
    return exit_code(failure)
  }

  if is_all_well { 0 } else { 1 }
}
