// Checks every layout in a file that's written once and then overridden.
import ./check { lone_items, words_to_change }
import ./compare { Finding }
import ./flips { turned_over }
import ./frame { Frame, Reading }
import ./guesses { can_be_left_edge }
import ./holders { surroundings_of }
import ./lines { may_make_pair, with_inner }
import ./mirror { mirror }
import ./naming { Naming }
import ./script { Script, prepare }
import ./source { Layout, Module }
import ./syntax { Action, all_actions }
import ./trial { problems, try_layout }
import ./usage { folded }
import ./vocabulary { Vocabulary }

// The layouts that make pairs, and what was found in them. `if_lines` has the ignored ones too.
pub data Checked { pairs: Int = 0, if_lines: Set<Int> = Set(), findings: List<Finding> = [] }

pub fn check_layouts(module: Module, vocabulary: Frozen<Vocabulary>) -> Checked {
  var checked = Checked {}, naming = Naming(vocabulary)
  statements =
    module.scopes.flat_map(scope => scope.layouts.flat_map(layout => layout.statements()))
  if statements.is_empty() { return checked }
  for path in module.fixed_items { naming.fix(path) }
  naming.kept.extend(lone_items(module, naming, statements))
  for scope in module.scopes {
    if scope.layouts.is_empty() { continue }
    locals = Set.of(scope.locals)
    var surroundings = surroundings_of(scope, naming), reported = Set<Finding>()
    for layout in scope.layouts {
      if not may_make_pair(layout, naming) { continue }
      if_lines = layout.overrides.map(each => each.line)
      if layout.is_ignored() {
        checked.if_lines.extend(if_lines)
        continue
      }

      (frame, script) = prepare(layout, naming, surroundings, locals)
      findings = check_layout(frame, layout, script) else continue
      checked.if_lines.extend(if_lines)
      checked.pairs += 1

      // An override inside another has had its flips judged already.
      checked.findings.append(findings.filter(finding => not reported.has(finding)))
      reported.extend(findings)

      // What it has overridden is mirrored already in the layouts that follow.
      actions = layout.overrides.flat_map(each => all_actions(each.statements))
      things = actions.filter_map(action => action.target()).map(target => folded(naming, target))
      surroundings.edit_value(known => known.assigned.extend(things))
    }
  }

  checked
}

// Chooses among the readings that make a pair, as `check_pair` does. It prefers one that has fewer
// notes, one in which a wrong flip just needs putting right, and at a tie, one that takes no input
// to be mirrored already.
fn check_layout(take frame: Frame, layout: Layout, take script: Script) -> List<Finding>? {
  var outcomes = List<(Reading, List<Finding>)>(), tried = Set<(Bool, List<Action>)>()
  (statements, lines) = (layout.statements(), with_inner(script.lines))
  for reading in frame.readings() {
    frame.reading = reading
    if frame.width_at(:variable("x")) is some(width) and not can_be_left_edge(statements, width) {
      continue
    }

    mirrored = lines.map(line => mirror(frame, line.action))
    may_trust = not reading.inputs_move
      and script.mirrored_inputs.is_empty()
      and lines.any(line => turned_over(frame, line) is not none)
    for trusts_flips in [may_trust, false] {
      if not tried.add((trusts_flips, copy mirrored)) { continue }
      script.trusts_flips = trusts_flips
      findings = try_layout(frame, script) else continue
      if findings.is_empty() { return findings }
      outcomes.push((reading, findings))
    }
  }

  best = try outcomes.min_by(((reading, findings)) => {
    (
      (problems(findings), findings.size, -findings.count(finding => finding is :wrong_flip(_, _))),
      findings.sum(words_to_change),
      (reading.x_width is not none, reading.inputs_move),
      findings.sum(finding => finding.expected().size),
    )
  })

  best.1
}
