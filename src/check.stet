// Checks every pair of branches in a file.
import ./compare { Finding, compare }
import ./defaults { with_defaults }
import ./frame { Frame }
import ./guesses { can_be_left_edge, unset_variables }
import ./holders { surroundings_of }
import ./mirror { mirror }
import ./naming { Naming }
import ./source { Module, Pair }
import ./syntax { Action, Expr, Statement, all_actions }
import ./unjudged { judged_part }
import ./vocabulary { Vocabulary }
import ./words { words }

// Returns the findings in the order of their lines.
pub fn check(module: Module, vocabulary: Frozen<Vocabulary>) -> List<Finding> {
  // Every pair is checked, and none of its findings is dropped.
  claim every scope in module.scopes {
    every pair in scope.pairs {
      any with_defaults(pair: given) returned whole {
        given == pair and check_pair(pair: whole) called
      }
    }
  }

  claim every check_pair(_, _) returned found {
    every finding in found { result.has(finding) }
  }

  var naming = Naming(vocabulary)
  for path in module.fixed_items { naming.fix(path) }
  pairs = module.scopes.flat_map(scope => scope.pairs.map(pair => with_defaults(pair, naming)))
  statements = pairs.flat_map(pair => pair.ltr.statements + pair.rtl.statements)
  naming.kept.extend(lone_items(module, naming, statements))
  var findings = List<Finding>()
  for scope in module.scopes {
    surroundings = surroundings_of(scope, naming)
    for pair in scope.pairs {
      whole = with_defaults(pair, naming)
      findings.append(check_pair(Frame.of(whole, copy naming, copy surroundings), whole))
    }
  }

  findings.sorted_by(finding => finding.line())
}

// Lists the objects, such as back_link, that the file has no opposite of. They're the same object
// in both layouts.
pub fn lone_items(module: Module, naming: Naming, statements: [Statement]) -> List<Text> {
  names = Set.of(module.names)
  var items = List<Text>()
  for action in all_actions(statements) {
    for part in action.parts() {
      part.walk(expr => {
        if expr is :attribute(:variable(item) | :attribute(_, item), _)
            and not names.has(naming.swap_name(item))
            and not naming.is_side(item) {
          items.push(item)
        }
      })
    }
  }

  items
}

// Takes the reading that finds the least wrong. Of those, it prefers one that asks for the smallest
// changes, then one that guesses no width, and then one that expects the simplest code.
fn check_pair(take frame: Frame, pair: Pair) -> List<Finding> {
  // The findings are all those of one reading, so a pair only passes if some reading has none.
  claim any reading in (old frame).readings() {
    result == compare(Frame { ..old frame, reading }, pair.ltr, pair.rtl)
  }

  var outcomes = List<(Bool, List<Finding>)>()
  var tried = Set<List<Action>>()
  actions = all_actions(pair.ltr.statements + pair.rtl.statements)
  for reading in frame.readings() {
    frame.reading = reading
    left_edge_of = frame.width_at(:variable("x"))
    if left_edge_of is some(width) and not can_be_left_edge(pair.rtl.statements, width) { continue }

    // Most readings make no difference to a pair, and mirroring is much quicker than comparing.
    if not tried.add(actions.map(action => judged_part(frame, mirror(frame, action)))) { continue }
    findings = compare(frame, pair.ltr, pair.rtl)
    if not findings.any(finding => finding.is_problem()) { return findings }
    if reading.x_width is some(width) and needs_unset(findings, pair, width) { continue }
    outcomes.push((reading.x_width is not none, findings))
  }

  best = outcomes.min_by(((is_guess, findings)) => {
    (
      findings.count(finding => finding.is_problem()),
      findings.sum(words_to_change),
      is_guess,
      findings.sum(finding => finding.expected().size),
    )
  })

  best?.1 else panic("there's always a reading")
}

// Whether some advice would use a width on a line where there's no such thing.
fn needs_unset(findings: [Finding], pair: Pair, width: Expr) -> Bool {
  unset_variables(pair, width).any(variable => {
    findings.any(finding => variable.is_used_by(finding.line(), finding.expected()))
  })
}

pub fn words_to_change(finding: Finding) -> Int {
  line = match finding {
    :not_mirrored(mismatch) | :disagrees(mismatch) => mismatch.found()
    :wrong_flip(flip, _) => flip
    else => return 0
  }

  (found, expected) = (Set.of(words(line.text)), Set.of(words(finding.expected())))
  found.difference(expected).size + expected.difference(found).size
}
