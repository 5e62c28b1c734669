// Checks every pair of branches in a file.
import ./compare { Finding, compare, problems }
import ./frame { Frame }
import ./guesses { allows_reading, unset_variables }
import ./holders { surroundings_of }
import ./mirror { mirror }
import ./naming { Naming }
import ./parameters { with_parameters }
import ./readings { Outcome, best_findings, pair_rank }
import ./source { Module, Pair }
import ./syntax { Action, Expr, all_actions }
import ./unjudged { judged_part }
import ./vocabulary { Vocabulary }

// Returns the findings in the order of their lines.
pub fn check(module: Module, vocabulary: Frozen<Vocabulary>) -> List<Finding> {
  // Every pair is checked, and none of its findings is dropped.
  claim every scope in module.scopes {
    every pair in scope.pairs {
      any with_parameters(pair: given) returned whole {
        given == pair and check_pair(pair: whole) called
      }
    }
  }

  claim every check_pair(_, _) returned found {
    every finding in found { result.has(finding) }
  }

  var naming = Naming.of_file(module, vocabulary)
  pairs = module.scopes.flat_map(scope => scope.pairs.map(pair => with_parameters(pair, naming)))
  statements = pairs.flat_map(pair => pair.ltr.statements + pair.rtl.statements)
  naming.keep_lone_items(module, statements)
  var findings = List<Finding>()
  for scope in module.scopes {
    surroundings = surroundings_of(scope, naming)
    for pair in scope.pairs {
      whole = with_parameters(pair, naming)
      findings.append(check_pair(Frame.of(whole, copy naming, copy surroundings), whole))
    }
  }

  findings.sorted_by(finding => finding.line())
}

// Takes the first reading that finds no problem, or else the best.
fn check_pair(take frame: Frame, pair: Pair) -> List<Finding> {
  // The findings are all those of one reading, so a pair only passes if some reading has none.
  claim any reading in (old frame).readings() {
    result == compare(Frame { ..old frame, reading }, pair.ltr, pair.rtl)
  }

  var outcomes = List<Outcome>(), tried = Set<List<Action>>()
  actions = all_actions(pair.ltr.statements + pair.rtl.statements)
  for reading in frame.readings() {
    invariant every outcome in outcomes {
      (old frame).readings().has(outcome.reading)
        and outcome.findings
          == compare(Frame { ..old frame, reading: outcome.reading }, pair.ltr, pair.rtl)
    }

    frame.reading = reading
    if not allows_reading(pair.rtl.statements, frame) { continue }

    // Most readings make no difference to a pair, and mirroring is much quicker than comparing.
    if not tried.add(actions.map(action => judged_part(frame, mirror(frame, action)))) { continue }
    findings = compare(frame, pair.ltr, pair.rtl)
    if problems(findings) == 0 { return findings }
    if reading.x_width is some(width) and needs_unset(findings, pair, width) { continue }
    outcomes.push(Outcome { reading, findings })
  }

  best_findings(outcomes, pair_rank) else panic("there's always a reading")
}

// Whether some advice would use a width on a line where there's no such thing.
fn needs_unset(findings: [Finding], pair: Pair, width: Expr) -> Bool {
  unset_variables(pair, width).any(variable => {
    findings.any(finding => variable.is_used_by(finding.line(), finding.expected()))
  })
}
