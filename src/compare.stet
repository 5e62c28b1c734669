// Finds the statements of two branches that aren't each other's mirror image.
import ./algebra { action_key, tidy_action }
import ./alignment { align }
import ./cursors { without_steps }
import ./drift {
  at_far_edges, cursors_first, fits, places_stepped_item, with_drifts, without_drifts,
}
import ./frame { Frame }
import ./matching { Matching }
import ./mirror { mirror }
import ./order { late_width, misplaced, moved_past_effects, names_used, paths, uses }
import ./outline { outline }
import ./printing { print, print_action }
import ./source { Branch, Direction }
import ./strides { before_stride }
import ./syntax { Action, Drift, Statement }
import ./unjudged { cannot_compare, is_unjudged }
import ./variants { is_variant }

pub data Code { line: Int, text: Text }

// `expected` is always what the other branch, or the one of the two that's judged, should say.
pub type Finding =
  | not_mirrored(Mismatch)
  | disagrees(Mismatch)
  | missing_from_rtl(Missing)
  | missing_from_ltr(Missing)
  | out_of_order(ltr: Code, rtl: Code, name: Text)
  | skipped(ltr: Code, rtl: Code)
  | too_early(ltr: Code, rtl: Code, width: Text)
  | not_undone(Direction, Missing)
  | wrong_flip(found: Code, expected: Text)
  | unjudged(line: Int)   // This is only a note.
  | one_sided(line: Int)  // So is this.

pub data Mismatch { ltr: Code, rtl: Code, expected: Text, judged: Direction = :rtl }
pub data Missing { found: Code, branch_line: Int, expected: Text }

pub fn Mismatch.found(self) -> Code {
  if @judged == :rtl { @rtl } else { @ltr }
}

pub fn Finding.is_problem(self) -> Bool { self is not (:unjudged(_) | :one_sided(_)) }

pub fn problems(findings: [Finding]) -> Int { findings.count(finding => finding.is_problem()) }

pub fn Finding.line(self) -> Int {
  match self {
    :not_mirrored(mismatch) | :disagrees(mismatch) => mismatch.found().line
    :missing_from_rtl(missing) | :missing_from_ltr(missing) | :not_undone(_, missing) =>
      missing.found.line
    :out_of_order(_, rtl, _) | :skipped(_, rtl) | :too_early(_, rtl, _) => rtl.line
    :wrong_flip(found, _) => found.line
    :unjudged(line) | :one_sided(line) => line
  }
}

pub fn Finding.expected(self) -> Str {
  match self {
    :not_mirrored(mismatch) | :disagrees(mismatch) => mismatch.expected
    :missing_from_rtl(missing) | :missing_from_ltr(missing) | :not_undone(_, missing) =>
      missing.expected
    :out_of_order(_, _, name) | :too_early(_, _, name) => name
    :wrong_flip(_, expected) => expected
    :skipped(_, _) | :unjudged(_) | :one_sided(_) => ""
  }
}

// Two blocks as they were compared, and what was found, not counting the blocks inside them.
data Comparison { ltr: Branch, rtl: Branch, matching: Matching, findings: List<Finding> }

// Each statement has a counterpart, or is to be ignored, or is reported.
spec fn overlooks_nothing(
  ltr: Branch,
  rtl: Branch,
  matching: Matching,
  findings: [Finding],
) -> Bool {
  matching.of_left.size == ltr.statements.size
    and matching.of_right.size == rtl.statements.size
    and every index, statement in ltr.statements {
      matching.of_left[index] is not none
        or statement.mark == :ignore
        or findings.any(
          finding => finding is :missing_from_rtl(report) and report.found.line == statement.line
        )
    }
    and every index, statement in rtl.statements {
      matching.of_right[index] is not none
        or statement.mark == :ignore
        or findings.any(
          finding => finding is :missing_from_ltr(report) and report.found.line == statement.line
        )
    }
}

pub fn compare(frame: Frame, ltr: Branch, rtl: Branch) -> List<Finding> {
  // What's found in the blocks is reported, and so is what's found inside them.
  spec compared_blocks = compare_with_steps(frame, ltr, rtl)
  claim result == compared_blocks.findings + compare_bodies(frame, compared_blocks)

  outer = compare_with_steps(frame, ltr, rtl)
  outer.findings + compare_bodies(frame, outer)
}

fn compare_bodies(frame: Frame, outer: Comparison) -> List<Finding> {
  // The blocks inside each two counterparts are compared in turn.
  spec ltr = outer.ltr.statements
  spec rtl = outer.rtl.statements
  claim every pair in compared(ltr, rtl, outer.matching) {
    if compare(frame, body(ltr[pair.0]), body(rtl[pair.1])) returns inner {
      every finding in inner { result.has(finding) }
    }
  }

  var findings = List<Finding>()
  pairs = compared(outer.ltr.statements, outer.rtl.statements, outer.matching)
  for (left, right) in pairs {
    findings.append(
      compare(frame, body(outer.ltr.statements[left]), body(outer.rtl.statements[right]))
    )
  }

  findings
}

// Compares two blocks as they're written, or else without those of their steps that add up.
fn compare_with_steps(frame: Frame, ltr: Branch, rtl: Branch) -> Comparison {
  // Whichever it is, only steps are left out, and nothing else is overlooked.
  claim outline(result.ltr.statements) == outline(ltr.statements)
  claim outline(result.rtl.statements) == outline(rtl.statements)
  claim overlooks_nothing(result.ltr, result.rtl, result.matching, result.findings)
  claim every pair in compared(result.ltr.statements, result.rtl.statements, result.matching) {
    if judge(
      frame,
      result.ltr.statements[pair.0],
      mirror(frame, result.ltr.statements[pair.0].action),
      result.rtl.statements[pair.1],
    ) returns some(finding) {
      result.findings.has(finding)
    }
  }

  (findings, matching) = compare_outermost(frame, ltr, rtl)
  problems = findings.filter(finding => finding.is_problem())

  // Beside an empty block, nothing has been split or moved. It's all missing.
  if not problems.is_empty() and not ltr.statements.is_empty() and not rtl.statements.is_empty() {
    names = suspects(problems, ltr.statements, rtl.statements)
    is_only_moved = problems.all(finding => finding is :out_of_order(_, _, _) | :skipped(_, _))
    if without_steps(frame, ltr.statements, rtl.statements, names, is_only_moved) is some(rest) {
      (left, right) = (
        Branch { line: ltr.line, statements: rest.0 },
        Branch { line: rtl.line, statements: rest.1 },
      )
      (remaining, rematched) = compare_outermost(frame, left, right)
      return Comparison { ltr: left, rtl: right, matching: rematched, findings: remaining }
    }
  }

  Comparison { ltr, rtl, matching, findings }
}

// Lists the names whose steps may be behind these findings.
fn suspects(findings: [Finding], ltr: [Statement], rtl: [Statement]) -> Set<Text> {
  var lines = Set<Int>(), names = Set<Text>()
  for finding in findings {
    match finding {
      :not_mirrored(mismatch) | :disagrees(mismatch) =>
        lines.extend([mismatch.ltr.line, mismatch.rtl.line])
      :missing_from_rtl(missing) | :missing_from_ltr(missing) => _ = lines.add(missing.found.line)
      :out_of_order(_, _, name) => _ = names.add(name)
      :skipped(_, _)
        | :too_early(_, _, _)
        | :not_undone(_, _)
        | :wrong_flip(_, _)
        | :unjudged(_)
        | :one_sided(_) => {}
    }
  }

  for block in [ltr, rtl] {
    for statement in block {
      if not lines.has(statement.line) { continue }
      names.extend(
        if statement.action.as_step() is some((target, _)) {
          paths(target)
        } else {
          names_used(statement)
        }
      )
    }
  }

  names
}

// Compares two blocks, without the blocks inside them.
fn compare_outermost(frame: Frame, ltr: Branch, rtl: Branch) -> (List<Finding>, Matching) {
  claim overlooks_nothing(ltr, rtl, result.1, result.0)

  // Each two counterparts are judged, and what's wrong with them is reported.
  claim every pair in compared(ltr.statements, rtl.statements, result.1) {
    if judge(
      frame,
      ltr.statements[pair.0],
      mirror(frame, ltr.statements[pair.0].action),
      rtl.statements[pair.1],
    ) returns some(finding) {
      result.0.has(finding)
    }
  }

  mirrored = ltr.statements.map(statement => mirror(frame, statement.action))
  matching = align(frame, ltr.statements, mirrored, rtl.statements)
  var findings = compared(ltr.statements, rtl.statements, matching).filter_map(((left, right)) => {
    judge(frame, ltr.statements[left], mirrored[left], rtl.statements[right])
  })

  findings.append(
    unmatched(frame, ltr, :ltr, matching.of_left, rtl.line)
      .map(found => Finding.missing_from_rtl(found))
  )
  findings.append(
    unmatched(frame, rtl, :rtl, matching.of_right, ltr.line)
      .map(found => Finding.missing_from_ltr(found))
  )
  findings.append(out_of_order(frame, ltr.statements, mirrored, rtl.statements, matching))
  findings.append(too_early(frame, ltr.statements, rtl.statements, matching))
  (findings, matching)
}

// Lists the places of the matched statements, apart from those that are to be ignored.
fn compared(ltr: [Statement], rtl: [Statement], matching: Matching) -> List<(Size, Size)> {
  require matching.of_left.size == ltr.size and matching.of_right.size == rtl.size
  claim every left, partner in matching.of_left {
    if partner is some(right) and ltr[left].mark != :ignore and rtl[right].mark != :ignore {
      result.has((left, right))
    }
  }

  claim every pair in result { pair.0 < ltr.size and matching.of_left[pair.0] == pair.1 }

  var pairs = List<(Size, Size)>()
  for left, partner in matching.of_left {
    if partner is some(right) and ltr[left].mark != :ignore and rtl[right].mark != :ignore {
      pairs.push((left, right))
    }
  }

  pairs
}

fn unmatched(
  frame: Frame,
  branch: Branch,
  direction: Direction,
  partners: [Size?],
  other_line: Int,
) -> List<Missing> {
  // Every statement that has no counterpart is reported, unless it's to be ignored.
  claim every index, statement in branch.statements {
    if partners[index] is none and statement.mark != :ignore {
      result.any(report => report.found.line == statement.line)
    }
  }

  require partners.size == branch.statements.size

  var found = List<Missing>()
  for index, statement in branch.statements {
    if partners[index] is none and statement.mark != :ignore {
      found.push(missing(frame, statement, direction, other_line))
    }
  }

  found
}

// Reports each name once. One that only the mirror image uses, such as the item's own width, may
// have to be set earlier there.
fn out_of_order(
  frame: Frame,
  ltr: [Statement],
  mirrored: [Action],
  rtl: [Statement],
  matching: Matching,
) -> List<Finding> {
  pairs = compared(ltr, rtl, matching)
  order = List.filled_by(pairs.size, place => place).sorted_by(place => pairs[place].1)
  if order.is_sorted() { return [] }

  // A wrong statement counts as what it should be, since that has to be right where it stands.
  statements = pairs.map(((left, right)) => {
    if judge(frame, ltr[left], mirrored[left], rtl[right]) is none | some(:unjudged(_)) {
      return copy rtl[right]
    }

    Statement { ..rtl[right], action: mended(frame, ltr[left], rtl[right]) }
  })

  originals = pairs.map(((left, _)) => copy ltr[left])
  shared = misplaced(statements, order)
    .filter(found => found.name is some(name) and uses(frame, originals[found.place], name))

  // A name may drop out of the mirror image, as a.width does from that of `b.x = a.x + a.width`.
  dropped = misplaced(originals, order)
    .filter(found => found.name is some(name) and not uses(frame, statements[found.place], name))

  var reported = Set<Text>(), skipped = Set<Int>()
  (shared + dropped + moved_past_effects(statements, order)).filter_map(found => {
    (left, right) = pairs[found.place]
    match found.name {
      some(name) => if reported.add(name) {
        return some(Finding.out_of_order(code(ltr[left]), code(rtl[right]), name))
      }
      none => if skipped.add(found.place) {
        return some(Finding.skipped(code(ltr[left]), code(rtl[right])))
      }
    }

    none
  })
}

fn too_early(
  frame: Frame,
  ltr: [Statement],
  rtl: [Statement],
  matching: Matching,
) -> List<Finding> {
  compared(ltr, rtl, matching).filter_map(((left, right)) => {
    width = try late_width(frame, ltr[left], rtl[right], rtl[right + 1..])
    Finding.too_early(code(ltr[left]), code(rtl[right]), print(width))
  })
}

// The mirror image of `x = x + 1` isn't simplified, so it's written with += to be known as a step.
fn mended(frame: Frame, ltr: Statement, rtl: Statement) -> Action {
  if ltr.mark == :fixed or rtl.mark == :fixed { return ltr.action }
  (target, amount) = ltr.action.as_step() else return mirror(frame, ltr.action)
  mirror(frame, :step(target, amount))
}

fn body(statement: Statement) -> Branch {
  Branch { line: statement.line, statements: statement.body }
}

fn judge(frame: Frame, ltr: Statement, mirrored: Action, rtl: Statement) -> Finding? {
  // A fixed statement that's the same in both branches is never reported.
  claim if (ltr.mark == :fixed or rtl.mark == :fixed) and ltr.action == rtl.action {
    result is none
  }

  // Nor is one that's its own mirror image, as a vertical one is, unless it's between split steps.
  // It may get a note, if it can't be judged.
  claim if mirrored == ltr.action and ltr.action == rtl.action and rtl.drifts.is_empty() {
    result is none or (is_unjudged(frame, rtl.action) and result is some(:unjudged(_)))
  }

  // One that can't be judged never passes in silence, unless it's marked.
  claim if is_unjudged(frame, rtl.action) and ltr.mark != :fixed and rtl.mark != :fixed {
    result is not none
  }

  if ltr.mark == :fixed or rtl.mark == :fixed {
    if is_variant(frame, ltr.action, rtl.action) { return none }
    return wrong_line(ltr, rtl, :rtl, print_action(ltr.action))
  }

  if cannot_compare(frame, mirrored, rtl.action) { return :unjudged(rtl.line) }
  wanted = try correction(frame, mirrored, rtl)
  wrong_line(ltr, rtl, :rtl, advice(frame, ltr, wanted, rtl))
}

// Returns what a right-to-left statement should be, apart from its drifts, or none if it's right.
fn correction(frame: Frame, mirrored: Action, rtl: Statement) -> Action? {
  claim if is_unjudged(frame, rtl.action) { result is not none }
  claim if not is_unjudged(frame, rtl.action) and mirrored == rtl.action and rtl.drifts.is_empty() {
    result is none
  }

  if is_unjudged(frame, rtl.action) { return mirrored }
  if fits(frame, mirrored, rtl.action, rtl.drifts) { return none }

  // It may draw an item that it has yet to step over.
  early = before_stride(frame, mirrored, rtl) else return mirrored
  if fits(frame, early, rtl.action, rtl.drifts) { none } else { early }
}

// Reports a line of this direction that doesn't mirror its original, and says if it's just a copy.
pub fn wrong_line(
  original: Statement,
  found: Statement,
  judged: Direction,
  expected: Str,
) -> Finding {
  (ltr, rtl) = match judged {
    :rtl => (code(original), code(found))
    :ltr => (code(found), code(original))
  }

  mismatch = Mismatch { ltr, rtl, expected, judged }
  is_copy = action_key(original.action) == action_key(found.action)
  if is_copy { :not_mirrored(mismatch) } else { :disagrees(mismatch) }
}

// A bare cursor that's right as it is stays, so that only the mistake beside it is mended.
fn advice(frame: Frame, ltr: Statement, mirrored: Action, rtl: Statement) -> Text {
  is_bare = at_far_edges(frame, rtl.action, rtl.drifts) != rtl.action
  if is_bare and fits(frame, mirrored, mirrored, rtl.drifts)
      or places_stepped_item(frame, mirrored, rtl.drifts) {
    return shown(mirrored, ltr.action, [])
  }

  // The mirror image of f(int(x)) is f(-int(-x)), which is the same but for its spelling.
  is_same_call = mirrored is :other(:call(_, _)) and action_key(mirrored) == action_key(ltr.action)
  shown(
    with_drifts(if is_same_call { ltr.action } else { mirrored }, rtl.drifts),
    ltr.action,
    rtl.drifts,
  )
}

fn missing(frame: Frame, found: Statement, direction: Direction, branch_line: Int) -> Missing {
  mirrored = if found.mark == :fixed { found.action } else { mirror(frame, found.action) }
  expected = match direction {
    _ if found.drifts.is_empty() => mirrored
    :ltr if not places_stepped_item(frame, mirrored, found.drifts) =>
      with_drifts(mirrored, found.drifts)
    :rtl if not places_stepped_item(frame, found.action, found.drifts) =>
      mirror(frame, without_drifts(found.action, found.drifts))
    else => mirrored
  }

  Missing { found: code(found), branch_line, expected: shown(expected, found.action, found.drifts) }
}

pub fn code(statement: Statement) -> Code {
  Code { line: statement.line, text: print_action(statement.action) }
}

// What's its own mirror image is shown as the author wrote it.
pub fn shown(expected: Action, original: Action, drifts: [Drift]) -> Text {
  if action_key(expected) == action_key(original) { return print_action(original) }
  print_action(tidy_action(expected).map_parts(part => cursors_first(part, drifts)))
}
