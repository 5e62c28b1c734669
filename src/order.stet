// Finds where the order of a block's statements matters, and isn't the same in the two branches.
import ./algebra { key }
import ./frame { Frame }
import ./syntax { Expr, Statement, all_actions }
import ./widths { is_width_call }

// Which statements have set a name so far, by their places in the left-to-right order. In that
// order they're always the first few, so the count and the highest place tell them from any others.
data Writes { count: Int = 0, highest: Int = -1, last_assignment: Int = -1 }

fn Writes.add(edit self, place: Int) {
  @count += 1
  @highest = max(@highest, place)
}

// A right-to-left statement's place, and a name that has another value there than it should. With
// no name, a jump skips the statement in just one branch.
pub data Misplaced { place: Int, name: Text? }

// `statements` are those of the right-to-left branch, in the order of their counterparts, and
// `order` lists their places in the order that they really run.
pub fn misplaced(statements: [Statement], order: [Int]) -> List<Misplaced> {
  expected = values_seen(statements, order.sorted())
  actual = values_seen(statements, order)
  order.flat_map(place => {
    actual[place].filter_map((name, writes) => {
      if expected[place][name] == writes { none } else { Misplaced { place, name } }
    })
  })
}

// Lists the statements that have moved past a jump, or past what one `also_sets`. For a step, it
// lists the statement that was passed, with the name that's stepped.
pub fn moved_past_effects(statements: [Statement], order: [Int]) -> List<Misplaced> {
  var found = List<Misplaced>()
  for turn, place in order {
    passed = statements[place]
    can_jump = not passed.jumps().is_empty()
    changed = passed.with_inner().flat_map(inner => inner.also_sets)
    if not can_jump and changed.is_empty() { continue }
    for other_turn, other in order {
      if (other_turn < turn) == (other < place) { continue }
      moved = statements[other]
      inputs = changed.filter(path => reads_earlier_value(moved, path))
      is_skipped = can_jump and not is_unread_after(moved, passed)
      steps = moved.with_inner()
        .filter_map(inner => inner.action.as_step())
        .filter(((_, amount)) => is_skipped or inputs.any(path => amount.contains(path)))
      if steps is [(target, _), ..] {
        found.push(Misplaced { place, name: key(target) })
      } else if inputs is [input, ..] {
        found.push(Misplaced { place: other, name: key(input) })
      } else if is_skipped and not is_harmless_to_pass(passed, moved) {
        found.push(Misplaced { place: other, name: none })
      }
    }
  }

  found
}

// Whether the value that a path has before a statement matters to it. It doesn't if the path is
// just the variable of its loop, or a list that it stores an item in.
fn reads_earlier_value(statement: Statement, path: Expr) -> Bool {
  var uses = 0
  for part in statement.action.parts() {
    part.walk(inner => if inner == path { uses += 1 })
  }

  is_header = statement.flow == :catches(:to_loop) or not statement.body.is_empty()
  only_sets = is_header or statement.action.target()?.indexed() is not none
  if uses == 1 and only_sets and statement.also_sets.has(path) { return false }
  uses > 0 or statement.body.any(inner => reads_earlier_value(inner, path))
}

// Whether all that a statement does is to take steps that nothing reads after another has jumped.
fn is_unread_after(statement: Statement, jumping: Statement) -> Bool {
  if not statement.also_sets.is_empty() { return false }
  if statement.action.as_step() is some((target, _)) { return jumping.jumps(target).is_empty() }
  statement.flow is :choice | :clause
    and not statement.action.parts().any(has_call)
    and statement.body.all(inner => is_unread_after(inner, jumping))
}

// Whether it makes no difference that a statement has moved past one that may jump.
fn is_harmless_to_pass(passed: Statement, moved: Statement) -> Bool {
  if moved.flow == :clause { return true }  // One `case` doesn't run after another.
  if moved.action is :assign(:variable(_), value) {
    return passed.jumps().all(jump => jump == :to_caller) and not has_call(value)
  }

  are_plain_ifs = [passed, moved].all(statement => {
    statement.flow == :choice and statement.body.last()?.flow != :clause
  })

  are_plain_ifs
    and (all_actions(passed.body) == all_actions(moved.body) or are_cases(passed, moved))
}

fn has_call(expr: Expr) -> Bool {
  (expr is :call(_, _) and not is_width_call(expr)) or expr.parts().any(has_call)
}

// Whether two `if`s test one thing for two values, as `side == LEFT` and `side == RIGHT` do.
fn are_cases(first: Statement, second: Statement) -> Bool {
  first.action.parts()[0].parts() is [:compare(subject, :equal, value)]
    and second.action.parts()[0].parts() is [:compare(other_subject, :equal, other_value)]
    and subject == other_subject
    and value != other_value
}

// Finds a width that a right-to-left statement places its item by, but that's only set in the
// `rest` of the block. The left-to-right `counterpart` needs no width, so it may well come before
// that.
pub fn late_width(
  frame: Frame,
  counterpart: Statement,
  rtl: Statement,
  rest: [Statement],
) -> Expr? {
  for inner in rtl.with_inner() {
    :assign(edge, value) = inner.action else continue
    if inner.mark is not none or edge.owner() is none { continue }
    width = frame.width_at(edge) else continue
    if value.contains(width)
        and is_set_last(rest, width, edge) == true
        and not uses(frame, counterpart, key(width)) {
      return width
    }
  }

  none
}

// Whether `path` is set after `other` is in a block, or none if it sets neither.
fn is_set_last(block: [Statement], path: Expr, other: Expr) -> Bool? {
  for statement in reverse block {
    if statement.flow == :definition { continue }
    if is_set_last(statement.body, path, other) is some(answer) { return answer }
    if statement.also_sets.has(path) { return true }
    match statement.action {
      :assign(target, _) | :step(target, _) if target == path => return true
      :assign(target, _) if target == other => return false
      else => {}
    }
  }

  none
}

// For each statement, returns what had been written to each name that it uses.
fn values_seen(statements: [Statement], order: [Int]) -> List<Map<Text, Writes>> {
  var seen = List.filled_by(statements.size, _ => Map<Text, Writes>()), state = Map<Text, Writes>()
  for place in order {
    statement = statements[place]
    for name in names_used(statement) { seen[place][name] = state.get(name) else Writes {} }

    // Steps add up to the same in any order.
    if statement.action is :step(target, amount)
        and edit seen[place].get(key(target)) is some(writes) {
      if not paths(amount).has(key(target)) {
        writes = Writes { last_assignment: writes.last_assignment }
      }
    }

    for target in all_actions([statement]).filter_map(action => action.target()) {
      if target.indexed() is some(list) and has_constant_index(target) {
        state.get_or_insert(any_item(list), Writes {}).add(place)
      }

      edit writes = state.get_or_insert(key(target), Writes {})
      writes.add(place)
      if statement.action is not :step(_, _) { writes.last_assignment = place }
    }
  }

  seen
}

// Whether a statement uses a name, or its opposite.
pub fn uses(frame: Frame, statement: Statement, name: Str) -> Bool {
  opposites = frame.naming.vocabulary.opposites
  names_used(statement).any(own => opposites.fold(own) == opposites.fold(name))
}

// Lists the paths that a statement or its body reads or sets.
pub fn names_used(statement: Statement) -> List<Text> {
  all_actions([statement]).flat_map(action => action.parts().flat_map(paths))
}

pub fn paths(expr: Expr) -> List<Text> {
  var found = List<Text>()
  expr.walk(part => {
    if part.last_name() is not none { found.push(key(part)) }
    if part.indexed() is some(list) {
      found.push(key(part))
      if not has_constant_index(part) { found.push(any_item(list)) }
    }
  })

  found
}

fn has_constant_index(item: Expr) -> Bool { item.parts() is [_, :number(_)] }

// What rows[i] reads, and what rows[0] is a part of.
fn any_item(list: Expr) -> Text { "an item of {key(list)}" }
