// mirror-check [--table FILE] PATH...
//
// Compares the left-to-right and right-to-left branches of Python layout code.
import cli
import io
import printf
import system
import ./bulk { oversized_line }
import ./check { check }
import ./layouts { check_layouts }
import ./report { Totals }
import ./source { Source }
import ./vocabulary { Vocabulary, default_table }

// Finds what wasn't mirrored between the left-to-right and right-to-left branches of Python files,
// or of the .py files in folders. Exits with 1 if it finds something, and 2 if it can't check it
// all.
data Options {
  paths: List<cli.File>,
  table: cli.File?,   // add these opposites and names to the built-in table
  print_table: Bool,  // print the built-in table, which shows the format
} where print_table == paths.is_empty(), "give either a file or folder to check, or --print-table"

Options is cli.Cli { paths as "PATH", table as "-t --table FILE" }

spec fn has_given_up() -> Bool {
  io.read failed _ or Source.read failed _ or oversized_line returned some(_)
}

spec fn has_found_problems() -> Bool {
  any check(_, _) returned found {
    found.any(finding => finding is not (:unjudged(_) | :one_sided(_)))
  }
    or any check_layouts(_, _) returned checked {
      checked.findings.any(finding => finding is not (:unjudged(_) | :one_sided(_)))
    }
}

fn main() -> u8 {
  // The code that's checked is never changed or run.
  claim never uses files except [files.read]
  claim never uses programs

  // A run never passes if a file couldn't be read or parsed, or was refused, or if a problem was
  // found.
  claim if has_given_up() { result == 2 }
  claim if has_found_problems() { result != 0 }

  // Output that's lost is never taken for a verdict.
  claim if io.write_stdout failed _ { result == 2 }

  options = cli.read<Options>("mirror-check", prints_help: false) catch e {
    if e.reason != :help { return cli.report(e) }
    return if print(e.help.map(line => "{line}\n").join("")) { 0 } else { 2 }
  }

  if options.print_table {
    return if print(default_table) { 0 } else { 2 }
  }

  vocabulary = Frozen.of(read_table(options.table) else return 2)
  var totals = Totals {}
  for path in options.paths {
    // The totals remember each thing that decides the exit code.
    invariant totals.unchecked >= 0 and totals.problems >= 0
    invariant if has_given_up() { totals.unchecked > 0 }
    invariant if has_found_problems() { totals.problems > 0 }
    invariant if io.write_stdout failed _ { totals.is_output_lost }

    check_path(path.text(), path.path(), vocabulary, edit totals)
  }

  if totals.is_output_lost or not print("{report.summary(totals)}\n") { return 2 }
  if totals.unchecked > 0 { 2 } else if totals.problems > 0 { 1 } else { 0 }
}

fn read_table(file: cli.File?) -> Vocabulary? {
  var table = Vocabulary.default()
  named = file else return table
  text = io.read_text(named.path()) catch e {
    complain(e.unquoted())
    return none
  }

  table.add(text) catch e {
    complain("{named.text()}:{e.line}: {e.message}")
    return none
  }

  table
}

fn check_path(name: Str, path: Path, table: Frozen<Vocabulary>, edit totals: Totals) {
  claim totals.unchecked >= old totals.unchecked and totals.problems >= old totals.problems
  claim if has_given_up() { totals.unchecked > old totals.unchecked }
  claim if has_found_problems() { totals.problems > old totals.problems }
  claim if old totals.is_output_lost or io.write_stdout failed _ { totals.is_output_lost }

  {
    if io.stat(path)?.kind != :folder { return check_file(name, path, table, edit totals) }
    var failures = List<Text>()
    entries = io.walk(path, enter: is_searched, on_failure: (_, e) => failures.push(e.unquoted()))
    for message in failures { complain(message) }
    totals.unchecked += failures.size
    for entry in entries {
      // Each of the claims above holds of the files so far.
      invariant totals.unchecked >= old totals.unchecked and totals.problems >= old totals.problems
      invariant if has_given_up() { totals.unchecked > old totals.unchecked }
      invariant if has_found_problems() { totals.problems > old totals.problems }
      invariant if old totals.is_output_lost or io.write_stdout failed _ { totals.is_output_lost }

      if entry.stat.kind != :folder and entry.name.ends_with(".py") and is_searched(entry.name) {
        check_file("{name.trim_suffix("/")}/{entry.name}", entry.path, table, edit totals)
      }
    }
  } catch e {
    give_up(e.unquoted(), edit totals)
  }
}

// Hidden files and installed packages aren't the project's own code.
fn is_searched(path: Str) -> Bool {
  path.split('/').all(name => not name.starts_with(".") and name != "site-packages")
}

fn check_file(name: Str, path: Path, table: Frozen<Vocabulary>, edit totals: Totals) {
  claim totals.unchecked >= old totals.unchecked and totals.problems >= old totals.problems
  claim if has_given_up() { totals.unchecked > old totals.unchecked }
  claim if has_found_problems() { totals.problems > old totals.problems }
  claim if old totals.is_output_lost or io.write_stdout failed _ { totals.is_output_lost }
  claim after Source.read(_, _) returned parsed {
    (check(module: parsed) called and check_layouts(module: parsed) called)
      or oversized_line(module: parsed) returned some(_)
  }

  if totals.is_output_lost { return }
  source = io.read(path) catch e { return give_up(e.unquoted(), edit totals) }
  module = Source.read(source, table.directions) catch e {
    place = if e.line is some(line) { "{name}:{line}" } else { "{name}" }
    return give_up("{place}: {e.message}", edit totals)
  }

  if oversized_line(module, table) is some(line) {
    return give_up("{name}:{line}: this line is too large once it's multiplied out", edit totals)
  }

  layouts = check_layouts(module, table)
  findings = check(module, table) + layouts.findings
  totals.files += 1
  totals.pairs += module.scopes.sum(scope => scope.pairs.size) + layouts.pairs
  totals.problems += findings.count(finding => finding.is_problem())
  unpaired_lines = module.unpaired_lines.filter(line => not layouts.if_lines.has(line))
  lines = report.of_file(name, findings.sorted_by(finding => finding.line()), unpaired_lines)
  text = lines.map(line => "{printf.replace_control_chars(line)}\n").join("")
  totals.is_output_lost = not print(text)
}

// Returns whether it was all written.
fn print(text: [u8]) -> Bool {
  claim if io.write_stdout failed _ { not result }
  claim after io.write_stdout(_) failed _ { complain called }

  io.write_stdout(text) catch e {
    complain("output was lost: {e.unquoted()}")
    return false
  }

  true
}

fn give_up(message: Str, edit totals: Totals) {
  complain(message)
  totals.unchecked += 1
}

fn complain(message: Str) { Log.line("mirror-check: {system.unquoted_line(message)}") }
