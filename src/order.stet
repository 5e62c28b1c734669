// Finds where the order of a block's statements matters, and isn't the same in the two branches.
import ./algebra { key }
import ./syntax { Expr, Statement, all_actions }

// Which statements have set a name so far, by their places in the left-to-right order. In that
// order they're always the first few, so the count and the highest place tell them from any others.
data Writes { count: Int = 0, highest: Int = -1, last_assignment: Int = -1 }

// A right-to-left statement's place, and a name that has another value there than it should.
pub data Misplaced { place: Int, name: Text }

// `statements` are those of the right-to-left branch, in the order of their counterparts, and
// `order` lists their places in the order that they really run.
pub fn misplaced(statements: [Statement], order: [Int]) -> List<Misplaced> {
  expected = values_seen(statements, order.sorted())
  actual = values_seen(statements, order)
  order.flat_map(place => {
    actual[place].filter_map((name, writes) => {
      if expected[place][name] == writes { none } else { Misplaced { place, name } }
    })
  })
}

// Lists the statements that a step has moved past, although they may skip it or change its amount,
// each with the name that's stepped.
pub fn passed_by_steps(statements: [Statement], order: [Int]) -> List<Misplaced> {
  var found = List<Misplaced>()
  for turn, place in order {
    can_skip = not statements[place].jumps().is_empty()
    changed = statements[place].with_inner().flat_map(inner => inner.also_sets)
    if not can_skip and changed.is_empty() { continue }
    for other_turn, other in order {
      if (other_turn < turn) == (other < place) { continue }
      own = statements[other].also_sets  // Such as a loop's variable, which it sets afresh.
      for inner in statements[other].with_inner() {
        if inner.action.as_step() is some((target, amount))
            and (can_skip or changed.any(path => amount.contains(path) and not own.has(path))) {
          found.push(Misplaced { place, name: key(target) })
        }
      }
    }
  }

  found
}

// For each statement, returns what had been written to each name that it uses.
fn values_seen(statements: [Statement], order: [Int]) -> List<Map<Text, Writes>> {
  var seen = List.filled_by(statements.size, _ => Map<Text, Writes>()), state = Map<Text, Writes>()
  for place in order {
    statement = statements[place]
    for name in names_used(statement) { seen[place][name] = state.get(name) else Writes {} }

    // Steps add up to the same in any order.
    if statement.action is :step(target, amount)
        and edit seen[place].get(key(target)) is some(writes) {
      if not paths(amount).has(key(target)) {
        writes = Writes { last_assignment: writes.last_assignment }
      }
    }

    for target in all_actions([statement]).filter_map(action => action.target()) {
      edit writes = state.get_or_insert(key(target), Writes {})
      writes.count += 1
      writes.highest = max(writes.highest, place)
      if statement.action is not :step(_, _) { writes.last_assignment = place }
    }
  }

  seen
}

// Lists the paths that a statement or its body reads or sets.
pub fn names_used(statement: Statement) -> List<Text> {
  all_actions([statement]).flat_map(action => action.parts().flat_map(paths))
}

pub fn paths(expr: Expr) -> List<Text> {
  var found = List<Text>()
  expr.walk(part => if part.last_name() is not none { found.push(key(part)) })
  found
}
