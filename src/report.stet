// Words the findings for people.
import ./compare { Code, Finding, Mismatch, Missing }
import ./source { Direction }

pub data Totals {
  files: Int = 0,
  pairs: Int = 0,
  problems: Int = 0,
  unchecked: Int = 0,
  is_output_lost: Bool = false,
}

// A file's problems come first, and then its notes.
pub fn of_file(file: Str, findings: [Finding], unpaired_lines: [Int]) -> List<Text> {
  var notes = findings
    .filter(finding => not finding.is_problem())
    .map(note => (note.line(), describe(file, note)[0]))
  notes.dedup()  // A line may be in several pairs.
  notes.append(unpaired_lines.map(line => (line, unpaired(file, line))))
  findings.filter(finding => finding.is_problem()).flat_map(problem => describe(file, problem))
    + notes.sorted().map(note => note.1)
}

fn describe(file: Str, finding: Finding) -> List<Text> {
  place = "{file}:{finding.line()}:"
  match finding {
    :not_mirrored(mismatch) => mismatch_lines("{place} this wasn't mirrored", mismatch)
    :disagrees(mismatch) => mismatch_lines("{place} the branches disagree", mismatch)
    :missing_from_rtl(missing) => missing_lines("{place} this has no counterpart", :rtl, missing)
    :missing_from_ltr(missing) => missing_lines("{place} this has no counterpart", :ltr, missing)
    :not_undone(direction, missing) =>
      missing_lines("{place} this isn't undone", direction, missing)
    :out_of_order(ltr, rtl, name) => [
      "{place} this comes in another order, so {name} has another value here",
    ] + both_lines(ltr, rtl)
    :skipped(ltr, rtl) => [
      "{place} this comes in another order, so it may be skipped in just one branch",
    ] + both_lines(ltr, rtl)
    :too_early(ltr, rtl, width) => [
      "{place} this places an item by {width}, so it has to come after that's set",
    ] + both_lines(ltr, rtl)
    :wrong_flip(found, expected) =>
      found_lines("{place} this doesn't flip to the mirror image", found, expected)
    :unjudged(_) => [
      "{place} note: there's no telling how this position is mirrored, so it wasn't compared",
    ]
    :one_sided(_) => ["{place} note: only one direction has this line, so it wasn't compared"]
  }
}

fn mismatch_lines(title: Str, mismatch: Mismatch) -> List<Text> {
  (ltr, rtl) = (mismatch.ltr, mismatch.rtl)
  both: List<Text> = match mismatch.judged {
    :rtl => both_lines(ltr, rtl)
    :ltr => ["  rtl:      {rtl.text}  # line {rtl.line}", "  ltr:      {ltr.text}"]
  }

  [Text(title)] + both + ["  expected: {mismatch.expected}"]
}

fn both_lines(ltr: Code, rtl: Code) -> List<Text> {
  ["  ltr:      {ltr.text}  # line {ltr.line}", "  rtl:      {rtl.text}"]
}

fn missing_lines(problem: Str, direction: Direction, missing: Missing) -> List<Text> {
  name = if direction == :rtl { "right-to-left" } else { "left-to-right" }
  title = "{problem} in the {name} branch at line {missing.branch_line}"
  found_lines(title, missing.found, missing.expected)
}

fn found_lines(title: Str, found: Code, expected: Str) -> List<Text> {
  [title, "  found:    {found.text}", "  expected: {expected}"]
}

fn unpaired(file: Str, line: Int) -> Text {
  "{file}:{line}: note: only one direction has a branch here, so it wasn't compared"
}

pub fn summary(totals: Totals) -> Text {
  found = "{totals.problems.with_noun("problem", "problems")} in "
    + "{totals.pairs.with_noun("pair", "pairs")} of branches, in {totals.files.with_noun("file", "files")}."
  if totals.unchecked == 0 {
    found
  } else {
    "{found} {totals.unchecked.with_commas()} more couldn't be checked."
  }
}
