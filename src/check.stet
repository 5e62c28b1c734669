// Checks every pair of branches in a file.
import ./compare { Finding, compare }
import ./frame { Frame, Surroundings }
import ./naming { Naming }
import ./source { Module, Pair }
import ./syntax { all_actions }
import ./vocabulary { Vocabulary }

// Returns the findings in the order of their lines.
pub fn check(module: Module, vocabulary: Frozen<Vocabulary>) -> List<Finding> {
  var naming = Naming(vocabulary)
  naming.fixed.extend(module.fixed_items)
  naming.kept.extend(lone_items(module, naming))
  var findings = List<Finding>()
  for scope in module.scopes {
    surroundings = Frozen.of(Surroundings.of(scope, naming))
    for pair in scope.pairs {
      findings.append(check_pair(Frame.of(pair, copy naming, copy surroundings), pair))
    }
  }

  findings.sorted_by(finding => finding.line())
}

// Lists the objects, such as back_link, that the file has no opposite of. They're the same object
// in both layouts.
fn lone_items(module: Module, naming: Naming) -> List<Text> {
  names = Set.of(module.names)
  pairs = module.scopes.flat_map(scope => scope.pairs)
  var items = List<Text>()
  for action in pairs.flat_map(pair => all_actions(pair.ltr.statements + pair.rtl.statements)) {
    for part in action.parts() {
      part.walk(expr => {
        if expr is :attribute(:variable(item) | :attribute(_, item), _)
            and not names.has(naming.swap_name(item))
            and not naming.is_side(item) {
          items.push(item)
        }
      })
    }
  }

  items
}

// Takes the reading that finds the least wrong, and of those the one that expects the simplest
// code.
fn check_pair(take frame: Frame, pair: Pair) -> List<Finding> {
  var outcomes = List<List<Finding>>()
  for reading in frame.readings() {
    frame.reading = reading
    findings = compare(frame, pair.ltr, pair.rtl)
    if findings.is_empty() { return [] }
    outcomes.push(findings)
  }

  outcomes.min_by(findings => (findings.size, findings.sum(finding => finding.expected().size)))
    else panic("there's always a reading")
}
