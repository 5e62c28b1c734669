// Checks every layout in a file that's written once and then overridden.
import ./compare { Finding }
import ./flips { turned_over }
import ./frame { Frame }
import ./guesses { allows_reading }
import ./holders { surroundings_of }
import ./lines { may_make_pair, with_inner }
import ./mirror { mirror }
import ./naming { Naming }
import ./readings { Outcome, best_findings, layout_rank }
import ./script { Script, prepare }
import ./source { Layout, Module }
import ./syntax { Action, all_actions }
import ./trial { try_layout }
import ./usage { folded }
import ./vocabulary { Vocabulary }

// The layouts that make pairs, and what was found in them. `if_lines` has the ignored ones too.
pub data Checked { pairs: Int = 0, if_lines: Set<Int> = Set(), findings: List<Finding> = [] }

pub fn check_layouts(module: Module, vocabulary: Frozen<Vocabulary>) -> Checked {
  var checked = Checked {}
  statements =
    module.scopes.flat_map(scope => scope.layouts.flat_map(layout => layout.statements()))
  if statements.is_empty() { return checked }
  var naming = Naming.of_file(module, vocabulary)
  naming.keep_lone_items(module, statements)
  for scope in module.scopes {
    if scope.layouts.is_empty() { continue }
    locals = Set.of(scope.locals)
    var surroundings = surroundings_of(scope, naming), reported = Set<Finding>()
    for layout in scope.layouts {
      if not may_make_pair(layout, naming) { continue }
      if_lines = layout.overrides.map(each => each.line)
      if layout.is_ignored() {
        checked.if_lines.extend(if_lines)
        continue
      }

      (frame, script) = prepare(layout, naming, surroundings, locals)
      findings = check_layout(frame, layout, script) else continue
      checked.if_lines.extend(if_lines)
      checked.pairs += 1

      // An override inside another has had its flips judged already.
      checked.findings.append(findings.filter(finding => not reported.has(finding)))
      reported.extend(findings)

      // What it has overridden is mirrored already in the layouts that follow.
      actions = layout.overrides.flat_map(each => all_actions(each.statements))
      things = actions.filter_map(action => action.target()).map(target => folded(naming, target))
      surroundings.edit_value(known => known.assigned.extend(things))
    }
  }

  checked
}

// Takes the first reading that makes a pair and finds nothing, or else the best. Unlike in
// `check_pair`, a note isn't enough to stop at, since another reading may compare that line.
fn check_layout(take frame: Frame, layout: Layout, take script: Script) -> List<Finding>? {
  var outcomes = List<Outcome>(), tried = Set<(Bool, List<Action>)>()
  (statements, lines) = (layout.statements(), with_inner(script.lines))
  for reading in frame.readings() {
    frame.reading = reading
    if not allows_reading(statements, frame) { continue }
    mirrored = lines.map(line => mirror(frame, line.action))
    may_trust = not reading.inputs_move
      and script.mirrored_inputs.is_empty()
      and lines.any(line => turned_over(frame, line) is not none)
    for trusts_flips in [may_trust, false] {
      if not tried.add((trusts_flips, copy mirrored)) { continue }
      script.trusts_flips = trusts_flips
      findings = try_layout(frame, script) else continue
      if findings.is_empty() { return findings }
      outcomes.push(Outcome { reading, findings })
    }
  }

  best_findings(outcomes, layout_rank)
}
