// Follows a position through a wrapper, such as `ceil(a.right)`, or through a call that's taken to
// return one, such as `lerp(a.right, b.right, t)`. Either is then a point. Its counterpart is given
// the mirror images of its values, and so is mirrored already.
part of mirror

// Whether an operand is a wrapper around a position, and around nothing vertical.
pub fn wraps_position(frame: Frame, operand: Expr) -> Bool {
  if wrapper(operand) is none { return false }
  values = values_in(operand)
  values.any(value => is_position(frame, value))
    and not values.any(value => depends_on_vertical(frame, value))
}

fn values_in(operand: Expr) -> List<Expr> {
  if named_list(operand) is some(list) { [element(list, 0)] } else { wrapped(operand) }
}

fn moves(frame: Frame, value: Expr) -> Bool {
  movements_with_positions(frame, value).any(movement => movement != :still)
}

// Most wrappers can be mirrored as points around anything that moves, as in `ceil(a.right / 2)`.
// But `or` would test another value, and `x // 40` would count from the other side.
fn wraps_movement(frame: Frame, operand: Expr) -> Bool {
  match wrapper(operand) {
    none => false
    _ if frame.naming.is_fixed(operand) => false
    some(:either | :division) => wraps_position(frame, operand)
    some(:conversion | :summary | :average) => values_in(operand).any(value => moves(frame, value))
  }
}

// The image of a value that sets a position. If a width is passed beside it, the item's two edges
// count alike, since they trade places in the mirror image.
fn position_image(frame: Frame, value: Expr, passed_width: Expr?) -> Expr {
  var calls = operands(value).filter(operand => may_return_point(frame, operand))
  if calls.is_empty() { return image(frame, value) }
  var edges: List<Expr> = [value]
  if passed_width is some(width) {
    calls.retain(call => not width.contains(call))
    edges.push(:sum([value, width]))
  }

  if not edges.any(edge => are_choices_placed_by(frame, edge, calls)) { return image(frame, value) }
  mirror_operands(frame, value, operand => if calls.has(operand) {
    point_image(frame, operand)
  } else {
    image(frame, operand)
  })
}

fn has_point_call(frame: Frame, value: Expr) -> Bool {
  calls = operands(value).filter(operand => may_return_point(frame, operand))
  not calls.is_empty() and are_choices_placed_by(frame, value, calls)
}

fn may_return_point(frame: Frame, operand: Expr) -> Bool {
  if operand.last_name() is not none or frame.naming.is_fixed(operand) { return false }
  if wrapper(operand) is not none {
    return not wraps_movement(frame, operand)
      and wrapped(operand).any(value => has_point_call(frame, value))
  }

  operand is :call(callee, values)
    and not is_arithmetic_function(callee)
    and callee != :variable("len")
    and not given_positions(
      frame,
      callee.last_name() else "",
      values,
      value => is_placed(frame, value),
    ).is_empty()
}

// Lists the positions among the values of a function or a group that's called `context`. Where no
// name says, `counts` decides.
fn given_positions(
  frame: Frame,
  context: Str,
  values: [Argument],
  counts: readonly fn(Expr) -> Bool,
) -> List<Expr> {
  var found = List<Expr>()
  for at, name in value_names(frame, context, values) {
    value = values[at].value
    match (frame.role_of_name(context, name), value) {
      _ if frame.naming.is_fixed_name(name) => {}
      (:unknown, :group(_, items)) => found.append(given_positions(frame, name, items, counts))
      (:unknown, _) if counts(value) and not depends_on_vertical(frame, value) => found.push(value)
      (:point | :box, _) if may_be_number(value) => found.push(value)
      else => {}
    }
  }

  found
}

fn is_placed(frame: Frame, value: Expr) -> Bool {
  moves(frame, value) or has_point_call(frame, value)
}

// The image of a wrapper or a call that's a point.
fn point_image(frame: Frame, operand: Expr) -> Expr {
  match (wrapper(operand), operand) {
    (none, :call(callee, values)) => {
      // It needs the mirror image of a position that stays where it is, too, such as a fixed
      // item's.
      points = given_positions(frame, callee.last_name() else "", values, value => {
        is_placed(frame, value)
          or movements_by_choice(value, each => is_unmirrored_position(frame, each))
            .any(movement => movement != :still)
      })

      reflect(frame, mirror_call(frame, callee, values, points), none)
    }
    (some(:either), :form(form)) => {
      // The first value may be None, so it has to stay bare. If it's a left edge, so is the whole.
      first = form.holes[0].value
      width = if frame.role_of_value(first) == :box {
        frame.width_at(alike(frame, first))
      } else {
        none
      }

      reflect(frame, store_either(frame, form, width), width)
    }
    else => reflect(frame, turned_wrapper(frame, operand, value => as_point(frame, value)), none)
  }
}

fn turned_wrapper(frame: Frame, operand: Expr, change: fn(Expr) -> Expr) -> Expr {
  traded(map_wrapped(operand, other => unnamed(frame, other), change))
}

// Whether this is like `saved or a.right`. Then `saved` is taken to be mirrored already, and to be
// the same edge as what's set.
fn falls_back_on_position(frame: Frame, value: Expr) -> Bool {
  wrapper(value) == :either and is_unexplained(frame, value.parts()[0]) and is_placed(frame, value)
}

fn is_unexplained(frame: Frame, value: Expr) -> Bool {
  is_operand(value)
    and value is not :number(_)
    and frame.role_of_value(value) == :unknown
    and not may_return_point(frame, value)
}

// Mirrors `a or b`, as the left edge of something that's this wide.
fn store_either(frame: Frame, form: Form, width: Expr?) -> Expr {
  slot = Slot { name: "", role: :box, item: none, width: copy width }
  var holes = List<Hole>()
  for at, hole in form.holes {
    (value, rest) = (hole.value, form.holes[at + 1..])
    is_same_edge =
      frame.role_of_value(value) == :box and frame.width_at(alike(frame, value)) == width
    if is_same_edge or (not rest.is_empty() and is_unexplained(frame, value)) {
      holes.push(Hole { ..hole, value: alike(frame, value) })
    } else if rest.is_empty() or is_placed(frame, value) {
      holes.push(Hole { ..hole, value: store(frame, slot, value) })
    } else {
      // A distance is passed over when it's 0, and not when its mirror image is.
      otherwise = store_either(frame, Form { ..form, holes: copy rest }, width)
      holes.push(Hole {
        ..hole,
        value: conditional_of(store(frame, slot, value), unnamed(frame, value), otherwise),
      })

      break
    }
  }

  if holes is [only] { only.value } else { :form(Form { ..form, holes }) }
}

// Moves what's added to a wrapped position inside it, so that `floor(a.left) - 4` is
// `floor(a.left - 4)`.
pub fn gathered(frame: Frame, expr: Expr) -> Expr {
  if expr is not (:sum(_) | :negative(_)) { return expr.map_parts(part => gathered(frame, part)) }
  var wrappers = List<(Expr, Int)>(), rest = List<Expr>()
  each_term(expr, 1, (term, sign) => {
    if wrapper(term) is not none
        and named_list(term) is none
        and (wraps_movement(frame, term) or may_return_point(frame, term)) {
      wrappers.push((term, sign))
    } else {
      rest.push(signed(term, sign))
    }
  })

  [(term, sign)] = wrappers else return expr.map_parts(part => gathered(frame, part))
  map_wrapped(
    if sign < 0 { traded(term) } else { term },
    other => other,
    value => gathered(frame, :sum([signed(value, sign)] + rest)),
  )
}

fn signed(value: Expr, sign: Int) -> Expr {
  if sign < 0 { negated(value) } else { copy value }
}
