// Finds the statements of two branches that aren't each other's mirror image.
import ./algebra { action_key, tidy_action }
import ./alignment { align }
import ./cursors { defer_steps, has_cursor }
import ./frame { Frame }
import ./matching { Matching }
import ./mirror { mirror }
import ./order { misplaced, names_used, passed_by_steps }
import ./printing { print_action }
import ./source { Branch }
import ./syntax { Action, Statement }
import ./variants { is_variant }

pub data Code { line: Int, text: Text }

// `expected` is always what the other branch, or the right-to-left one of the two, should say.
pub type Finding =
  | not_mirrored(Mismatch)
  | disagrees(Mismatch)
  | missing_from_rtl(Missing)
  | missing_from_ltr(Missing)
  | out_of_order(ltr: Code, rtl: Code, name: Text)

pub data Mismatch { ltr: Code, rtl: Code, expected: Text }
pub data Missing { found: Code, branch_line: Int, expected: Text }

pub fn Finding.line(self) -> Int {
  match self {
    :not_mirrored(mismatch) | :disagrees(mismatch) => mismatch.rtl.line
    :missing_from_rtl(missing) | :missing_from_ltr(missing) => missing.found.line
    :out_of_order(_, rtl, _) => rtl.line
  }
}

pub fn Finding.expected(self) -> Str {
  match self {
    :not_mirrored(mismatch) | :disagrees(mismatch) => mismatch.expected
    :missing_from_rtl(missing) | :missing_from_ltr(missing) => missing.expected
    :out_of_order(_, _, name) => name
  }
}

pub fn compare(frame: Frame, ltr: Branch, rtl: Branch) -> List<Finding> {
  var (findings, matching) = compare_outermost(frame, ltr, rtl)
  if not findings.is_empty() and agree_once_deferred(frame, ltr, rtl) { findings.clear() }
  for (left, right) in compared(ltr.statements, rtl.statements, matching) {
    findings.append(compare(frame, body(ltr.statements[left]), body(rtl.statements[right])))
  }

  findings
}

// Compares two blocks, without the blocks inside them.
fn compare_outermost(frame: Frame, ltr: Branch, rtl: Branch) -> (List<Finding>, Matching) {
  // Each statement has a counterpart, or is to be ignored, or is reported.
  claim every index, statement in ltr.statements {
    result.1.of_left[index] is not none
      or statement.mark == :ignore
      or result.0.any(
        finding => finding is :missing_from_rtl(report) and report.found.line == statement.line
      )
  }

  claim every index, statement in rtl.statements {
    result.1.of_right[index] is not none
      or statement.mark == :ignore
      or result.0.any(
        finding => finding is :missing_from_ltr(report) and report.found.line == statement.line
      )
  }

  mirrored = ltr.statements.map(statement => mirror(frame, statement.action))
  matching = align(frame, ltr.statements, mirrored, rtl.statements)
  var findings = compared(ltr.statements, rtl.statements, matching).filter_map(((left, right)) => {
    judge(frame, ltr.statements[left], mirrored[left], rtl.statements[right])
  })

  findings.append(
    unmatched(frame, ltr, matching.of_left, rtl.line).map(found => Finding.missing_from_rtl(found))
  )
  findings.append(
    unmatched(frame, rtl, matching.of_right, ltr.line).map(found => Finding.missing_from_ltr(found))
  )
  findings.append(out_of_order(frame, ltr.statements, mirrored, rtl.statements, matching))
  (findings, matching)
}

fn agree_once_deferred(frame: Frame, ltr: Branch, rtl: Branch) -> Bool {
  has_cursor(ltr.statements) and [false, true].any(either_edge => {
    left = Branch { line: ltr.line, statements: defer_steps(ltr.statements, either_edge: false) }
    right = Branch { line: rtl.line, statements: defer_steps(rtl.statements, either_edge) }
    compare_outermost(frame, left, right).0.is_empty()
  })
}

// Lists the places of the matched statements, apart from those that are to be ignored.
fn compared(ltr: [Statement], rtl: [Statement], matching: Matching) -> List<(Size, Size)> {
  require matching.of_left.size == ltr.size and matching.of_right.size == rtl.size
  claim every left, partner in matching.of_left {
    if partner is some(right) and ltr[left].mark != :ignore and rtl[right].mark != :ignore {
      result.has((left, right))
    }
  }

  var pairs = List<(Size, Size)>()
  for left, partner in matching.of_left {
    if partner is some(right) and ltr[left].mark != :ignore and rtl[right].mark != :ignore {
      pairs.push((left, right))
    }
  }

  pairs
}

fn unmatched(frame: Frame, branch: Branch, partners: [Size?], other_line: Int) -> List<Missing> {
  // Every statement that has no counterpart is reported, unless it's to be ignored.
  claim every index, statement in branch.statements {
    if partners[index] is none and statement.mark != :ignore {
      result.any(report => report.found.line == statement.line)
    }
  }

  require partners.size == branch.statements.size

  var found = List<Missing>()
  for index, statement in branch.statements {
    if partners[index] is none and statement.mark != :ignore {
      found.push(missing(frame, statement, other_line))
    }
  }

  found
}

// Reports each name once. One that only the mirror image uses, such as the item's own width, may
// have to be set earlier there.
fn out_of_order(
  frame: Frame,
  ltr: [Statement],
  mirrored: [Action],
  rtl: [Statement],
  matching: Matching,
) -> List<Finding> {
  pairs = compared(ltr, rtl, matching)
  order = List.filled_by(pairs.size, place => place).sorted_by(place => pairs[place].1)
  opposites = frame.naming.vocabulary.opposites
  statements = pairs.map(pair => rtl[pair.1])
  shared = misplaced(statements, order).filter(found => {
    names_used(ltr[pairs[found.place].0])
      .any(name => opposites.fold(name) == opposites.fold(found.name))
  })

  // A step that's wrong is reported already.
  passed = passed_by_steps(statements, order, place => {
    (left, right) = pairs[place]
    judge(frame, ltr[left], mirrored[left], rtl[right]) is none
  })

  var reported = Set<Text>()
  (shared + passed).filter_map(found => {
    (left, right) = pairs[found.place]
    if not reported.add(found.name) { return none }
    Finding.out_of_order(code(ltr[left]), code(rtl[right]), found.name)
  })
}

fn body(statement: Statement) -> Branch {
  Branch { line: statement.line, statements: statement.body }
}

fn judge(frame: Frame, ltr: Statement, mirrored: Action, rtl: Statement) -> Finding? {
  // A fixed statement that's the same in both branches is never reported.
  claim if (ltr.mark == :fixed or rtl.mark == :fixed) and ltr.action == rtl.action {
    result is none
  }

  expected = if ltr.mark == :fixed or rtl.mark == :fixed { ltr.action } else { mirrored }
  if is_variant(frame, expected, rtl.action) { return none }
  mismatch = Mismatch { ltr: code(ltr), rtl: code(rtl), expected: shown(expected, ltr.action) }
  if action_key(rtl.action) == action_key(ltr.action) {
    :not_mirrored(mismatch)
  } else {
    :disagrees(mismatch)
  }
}

fn missing(frame: Frame, found: Statement, branch_line: Int) -> Missing {
  expected = if found.mark == :fixed { found.action } else { mirror(frame, found.action) }
  Missing { found: code(found), branch_line, expected: shown(expected, found.action) }
}

fn code(statement: Statement) -> Code {
  Code { line: statement.line, text: print_action(statement.action) }
}

// What's its own mirror image is shown as the author wrote it.
fn shown(expected: Action, original: Action) -> Text {
  print_action(
    if action_key(expected) == action_key(original) { original } else { tidy_action(expected) }
  )
}
