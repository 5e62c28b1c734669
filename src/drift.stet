// Allows for a cursor that isn't at the mirror image of the other branch's, as it's between steps.
import ./algebra { key }
import ./frame { Frame }
import ./mirror { are_still, mirror, value_names }
import ./operands { is_operand }
import ./syntax { Action, Argument, Drift, Expr, difference, negated, replaced }
import ./variants { is_variant }
import ./wrappers { unconverted, wrapper }

// Whether `actual` is right at a line that has these drifts. Without them it would be `mirrored`.
pub fn fits(frame: Frame, mirrored: Action, actual: Action, drifts: [Drift]) -> Bool {
  claim if drifts.is_empty() and mirrored == actual { result }

  // Where the cursors are level, and no item has been stepped over, a drift excuses nothing.
  claim if drifts.all(drift => drift.amount is none and drift.width is none) {
    result == is_variant(frame, mirrored, actual)
  }

  if drifts.is_empty() { return is_variant(frame, mirrored, actual) }
  expected = with_drifts(mirrored, drifts)
  is_variant(frame, expected, actual)
    or is_variant(frame, expected, at_far_edges(frame, actual, drifts))
}

// Rewrites right-to-left code for a line that has these drifts.
pub fn with_drifts(take action: Action, drifts: [Drift]) -> Action {
  // Where the cursors are level, nothing is allowed for.
  claim if drifts.all(drift => drift.amount is none) { result == old action }

  for drift in drifts {
    if drift.amount is some(amount) { action = shifted(action, drift.cursor, negated(amount)) }
  }

  action
}

// Undoes `with_drifts`.
pub fn without_drifts(take action: Action, drifts: [Drift]) -> Action {
  for drift in reverse drifts {
    if drift.amount is some(amount) { action = shifted(action, drift.cursor, amount) }
  }

  action
}

// Adds an amount to the cursor wherever it's read.
pub fn shifted(action: Action, cursor: Expr, amount: Expr) -> Action {
  moved = Expr.sum([cursor, amount])
  match action {
    :assign(target, value) if target == cursor =>
      :assign(copy target, difference(replaced(value, cursor, moved), amount))
    :step(target, size) if target == cursor => :step(copy target, replaced(size, cursor, moved))
    else => action.map_parts(part => replaced(part, cursor, moved))
  }
}

pub fn reads(action: Action, cursor: Expr) -> Bool {
  action.parts().any(part => part.contains(cursor))
}

// An unlabeled argument doesn't say which edge of an item it is. So after a step back by a width, a
// bare cursor may stand for where it was before that, unless the item is placed already and the
// call doesn't mention it.
pub fn at_far_edges(frame: Frame, take action: Action, drifts: [Drift]) -> Action {
  claim if drifts.all(drift => drift.width is none) { result == old action }

  for drift in drifts {
    if drift.width is some(width) {
      action = cursors_moved(frame, action, drift.cursor, width, drift.placed)
    }
  }

  action
}

// Adds an amount to each bare cursor that may be either edge of an item.
pub fn cursors_moved(
  frame: Frame,
  action: Action,
  cursor: Expr,
  amount: Expr,
  placed: [Expr],
) -> Action {
  items: [Expr] = if are_still(frame, action.targets()) { [] } else { placed }
  action.map_parts(part => moved_in(frame, part, cursor, amount, items))
}

fn moved_in(frame: Frame, expr: Expr, cursor: Expr, amount: Expr, placed: [Expr]) -> Expr {
  if not placed.is_empty() and frame.naming.is_fixed(expr) {
    return moved_in(frame, expr, cursor, amount, [])
  }

  rest = expr.map_parts(part => {
    moved_in(
      frame,
      part,
      cursor,
      amount,
      if is_vertical_in(frame, part, expr) { [] } else { placed },
    )
  })

  :call(callee, arguments) = rest else return rest
  if not is_operand(expr) or wrapper(expr) is not none or not expr.contains(cursor) { return rest }
  if not placed.is_empty() and not placed.any(item => expr.contains(item)) { return rest }
  :other(:call(_, images)) =
    mirror(frame, :other(copy expr)) else panic("a call is mirrored to a call")
  :call(callee, moved_among(frame, arguments, images, cursor, amount))
}

// `images` are the mirror images of a call's values, or of those of a tuple that's passed to it.
fn moved_among(
  frame: Frame,
  values: [Argument],
  images: [Argument],
  cursor: Expr,
  amount: Expr,
) -> List<Argument> {
  List.filled_by(values.size, at => {
    (label, value) = (values[at].label, values[at].value)
    if value is :group(:tuple, items)
        and images[at].value is :group(_, inner)
        and inner.size == items.size {
      return Argument {
        label,
        value: :group(:tuple, moved_among(frame, items, inner, cursor, amount)),
      }
    }

    // The mirror image of int(x) is written -int(-x).
    is_cursor =
      unconverted(value) == cursor or (value is :negative(_) and key(value) == key(cursor))

    // Where mirroring takes a width off, as in icon.move(x, y), the edge is known after all.
    is_bare = label is none
      and is_cursor
      and key(images[at].value) == key(mirror(frame, :other(copy value)).parts()[0])
    if not is_bare { return values[at] }
    Argument { label, value: replaced(value, cursor, :sum([copy cursor, copy amount])) }
  })
}

fn is_vertical_in(frame: Frame, value: Expr, outer: Expr) -> Bool {
  (:call(_, values) | :group(_, values)) = outer else return false
  context = if outer is :call(callee, _) { callee.last_name() else "" } else { "" }
  at = values.find_where(argument => argument.value == value) else return false
  frame.role_of_name(context, value_names(frame, context, values)[at]) == :vertical
}

// Whether right-to-left code is best left with its bare cursor, since that's right as it is, and
// seems to place the item that was stepped over.
pub fn places_stepped_item(frame: Frame, action: Action, drifts: [Drift]) -> Bool {
  drifts.any(drift => drift.width is some(width) and reads(action, width.owner() else width))
    and fits(frame, action, action, drifts)
}

// Writes each sum with its cursor first, as people do.
pub fn cursors_first(expr: Expr, drifts: [Drift]) -> Expr {
  rest = expr.map_parts(part => cursors_first(part, drifts))
  :sum(terms) = rest else return rest
  :sum(terms.sorted_by(term => {
    not drifts.any(drift => drift.amount is not none and key(term) == key(drift.cursor))
  }))
}
