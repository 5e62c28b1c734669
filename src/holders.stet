// Finds what the names that no word explains hold, such as `after` in `after = icon.right + gap`.
//
// Any role gives a true mirror image, as long as a name has the same one where it's set and where
// it's read. The choice only decides which of those the other branch is expected to write.
import ./algebra { key }
import ./frame { Frame, Held, Surroundings }
import ./mirror { operand_roles }
import ./movement { is_position, movements_with_positions }
import ./naming { Naming }
import ./operands { map_operands }
import ./printing { print }
import ./source { Scope }
import ./syntax { Action, Expr, all_actions }
import ./usage { folded }
import ./wrappers { is_spelled_out, named_list, wrapped }

// A function's surroundings, with its holders filled in for each reading.
pub fn surroundings_of(scope: Scope, naming: Naming) -> Frozen<Surroundings> {
  surroundings = Frozen.of(Surroundings.of(scope, naming))
  pair = scope.pairs.first() else return surroundings
  actions = scope.pairs.flat_map(each => all_actions(each.ltr.statements + each.rtl.statements))
  with_holders(Frame.of(pair, copy naming, surroundings), actions)
}

// A frame's surroundings, with the holders among these actions.
pub fn with_holders(take frame: Frame, actions: [Action]) -> Frozen<Surroundings> {
  (candidates, lists) = (unexplained(frame, actions), wrapped_lists(frame, actions))
  for reading in frame.readings().filter(reading => reading.x_width is none) {
    frame.reading = reading
    for name, elements in lists {
      if not elements.any(value => is_position(frame, value)) { continue }
      entry = frame.holder_key(name)
      frame.surroundings.edit_value(known => { known.holders[entry] = :points })
    }

    for name, values in candidates {
      held = held_by(frame, values) else continue
      entry = frame.holder_key(name)
      frame.surroundings.edit_value(known => { known.holders[entry] = copy held })
    }
  }

  frame.surroundings
}

// Lists the names that the branches both set and read, and that no word explains, with their
// values.
fn unexplained(frame: Frame, actions: [Action]) -> Map<Text, List<Expr>> {
  var values = Map<Text, List<Expr>>(), inputs = Set<Expr>()
  for action in actions {
    if action is :assign(target, value) and frame.role_of_target(target) == :unknown {
      values.get_or_insert(folded(frame.naming, target), []).push(value)
    }

    for value in action.parts().last_items(1) {
      value.walk(part => if part.last_name() is not none { _ = inputs.add(part) })
    }
  }

  if values.is_empty() { return values }
  names = Set.of(inputs.map(path => folded(frame.naming, path)))
  values.retain((name, _) => names.has(name))
  values
}

// Finds the lists whose min, max or average the branches take, with the elements that they put in.
fn wrapped_lists(frame: Frame, actions: [Action]) -> Map<Text, List<Expr>> {
  var lists = Map<Text, List<Expr>>()
  for action in actions {
    for part in action.parts() {
      part.walk(
        expr => if named_list(expr) is some(list) and frame.role_of_target(list) == :unknown {
          lists[folded(frame.naming, list)] = []
        }
      )
    }
  }

  for action in actions {
    (list, added) = match action {
      :assign(target, value) if is_spelled_out(value) => (copy target, wrapped(value))
      :other(call) if call.appended_to() is some(target) => (target, copy call.parts()[1..])
      else => continue
    }

    if edit lists.get(folded(frame.naming, list)) is some(elements) { elements.append(added) }
  }

  lists
}

fn held_by(frame: Frame, values: [Expr]) -> Held? {
  if values.any(value => is_text(value) or operand_roles(frame, value).has(:vertical)) {
    return none
  }

  if values is [first, ..]
      and frame.role_of_value(first) == :box
      and values.all(value => value == first)
      and frame.naming.vocabulary.opposites.swap(print(first)) == print(first) {
    return frame.held_in(first) else Held.copy_of(first)
  }

  movements = values.flat_map(value => movements_with_positions(frame, value))
  if movements.has(:against) { return Held.distance }
  if movements.has(:along) { return Held.point }
  if values.any(value => is_offset(frame, value)) { Held.offset } else { none }
}

fn is_text(value: Expr) -> Bool {
  value is :string(_, _) or (value.is_arithmetic() and value.parts().any(is_text))
}

fn has_position(frame: Frame, value: Expr) -> Bool {
  operand_roles(frame, value).any(role => role is :point | :box)
}

// Whether a value is made of offsets, and changes when they change their signs.
fn is_offset(frame: Frame, value: Expr) -> Bool {
  if not operand_roles(frame, value).has(:offset) or has_position(frame, value) { return false }
  turned = map_operands(
    value,
    condition => condition,
    operand => {
      if frame.role_of_value(operand) == :offset { Expr.negative(operand) } else { operand }
    },
  )

  key(turned) != key(value)
}
