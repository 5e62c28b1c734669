// Recognizes the lines that set a position in a way that says nothing of its mirror image.
import ./algebra { action_key }
import ./frame { Frame }
import ./syntax { Action, Expr, Form, call_of }

// Whether two counterparts set the same thing in the same kind of way, and either can't be judged.
pub fn cannot_compare(frame: Frame, mirrored: Action, rtl: Action) -> Bool {
  (is_unjudged(frame, mirrored) or is_unjudged(frame, rtl))
    and action_key(without_value(mirrored)) == action_key(without_value(rtl))
}

pub fn is_unjudged(frame: Frame, action: Action) -> Bool {
  // An assignment, += or -= is always judged.
  claim if action is not :other(_) { not result }

  (scaled(action) + counted(action)).any(target => is_moving_position(frame, target))
}

fn is_moving_position(frame: Frame, path: Expr) -> Bool {
  frame.role_of_target(path) is :point | :box and not frame.naming.is_fixed(path)
}

// What a statement's counterpart is looked for by.
pub fn judged_part(frame: Frame, action: Action) -> Action {
  if is_unjudged(frame, action) { without_value(action) } else { action }
}

// The true mirror image of `a.x *= 2` can only be written as `a.x = …`, so that counts as the same.
// The # keeps the result apart from any real call.
pub fn without_value(action: Action) -> Action {
  if action is :assign(position, value)
      and value.contains(position)
      and action.step_of(position) is none {
    return :other(call_of("#", [position]))
  }

  :other(:form(Form { holes: [target, _], .. })) = action else return action
  :other(call_of("{target.before}#", [target.value]))
}

fn scaled(action: Action) -> List<Expr> {
  :other(:form(Form { holes: [target, value], .. })) = action else return []
  if value.before is " *= " | " /= " | " //= " | " %= " { [target.value] } else { [] }
}

// Lists what a loop's header takes from a range.
pub fn counted(action: Action) -> List<Expr> {
  :other(:form(Form { holes: [target, items], .. })) = action else return []
  if target.before == "for " { from_range(target.value, items.value) } else { [] }
}

fn from_range(target: Expr, items: Expr) -> List<Expr> {
  :call(:variable(function), values) = items else return []
  match (function, target, values) {
    ("range", _, _) => [copy target]
    ("reversed", _, [only]) => from_range(target, only.value)
    ("enumerate", :group(_, [_, item]), [first, ..]) => from_range(item.value, first.value)
    ("zip", :group(_, parts), _) if parts.size <= values.size =>
      List.filled_by(parts.size, at => from_range(parts[at].value, values[at].value)).join([])
    else => []
  }
}
