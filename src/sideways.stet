// Mirrors what's horizontal inside a vertical value, as x is in `y = draw(label, x=8, y=y)`. The
// value's own names and arithmetic never change.
part of mirror

// Whether a value is made of just names, numbers and operators. Only claims use this.
pub spec fn is_plain_value(value: Expr) -> Bool {
  match value {
    :number(_) | :variable(_) | :attribute(_, _) | :entry(_, _) => true
    :call(_, values) => values.is_empty()
    :negative(inner) => is_plain_value(inner)
    :product(left, right) | :quotient(left, right) | :compare(left, _, right) =>
      is_plain_value(left) and is_plain_value(right)
    :sum(terms) => every term in terms { is_plain_value(term) }
    :form(form) => every hole in form.holes { is_plain_value(hole.value) }
    :string(_, _) | :group(_, _) => false
  }
}

fn within_vertical(frame: Frame, value: Expr) -> Expr {
  claim if is_plain_value(value) { result == value }

  // No position is a string, whatever its name, as in `y_axis_side = "left"`.
  if value is :string(_, _) { return alike(frame, value) }
  if has_sideways(frame, value) { turn_sideways(frame, value) } else { value }
}

fn has_sideways(frame: Frame, value: Expr) -> Bool {
  claim if is_plain_value(value) { not result }

  match value {
    :variable(_) | :attribute(_, _) | :entry(_, _) | :call(_, []) => false
    :string(_, _) | :call(_, _) | :group(_, _) if is_sideways(frame, value) => true
    else => value.parts().any(part => has_sideways(frame, part))
  }
}

fn turn_sideways(frame: Frame, value: Expr) -> Expr {
  if is_sideways(frame, value) { return alike(frame, value) }
  value.map_parts(part => if has_sideways(frame, part) {
    turn_sideways(frame, part)
  } else {
    copy part
  })
}

// Whether this is a string with an arrow or a style's four values, or a call or a dict that has a
// horizontal value by name.
pub fn is_sideways(frame: Frame, value: Expr) -> Bool {
  match value {
    :string(text, is_continued) | :call(:attribute(:string(text, is_continued), "format"), _)
      if has_four_values(text, is_continued) => true
    :string(text, _) => pieces(text)
      .any(piece => not is_word(piece) and frame.naming.vocabulary.opposites.of(piece) != piece)
    :call(callee, values) => {
      name = callee.last_name() else ""
      if is_setter(name, values) {
        is_horizontal(frame, "", name, values[0].value)
      } else {
        has_horizontal(frame, name, values)
      }
    }
    :group(_, items) => has_horizontal(frame, "", items)
    else => false
  }
}

fn has_horizontal(frame: Frame, context: Str, values: [Argument]) -> Bool {
  names = value_names(frame, context, values)
  for at, argument in values {
    if not names[at].is_empty() and is_horizontal(frame, context, names[at], argument.value) {
      return true
    }
  }

  false
}

fn is_horizontal(frame: Frame, context: Str, name: Str, value: Expr) -> Bool {
  role = frame.role_of_name(context, name)
  if role == :vertical { return false }
  if role is :offset | :point | :box or frame.naming.swap_name(name) != name { return true }
  match value {
    :string(text, is_continued) => frame.naming.swap_string(text, is_continued) != text
    :variable(constant) | :attribute(_, constant) =>
      is_capitalized(constant) and frame.naming.swap_name(constant) != constant
    :group(_, items) => has_horizontal(frame, name, items)
    else => false
  }
}

// Whether a value that's stored in a place with this role is left as a vertical one is.
pub fn is_vertical_value(frame: Frame, role: Role, value: Expr) -> Bool {
  role == :vertical
    or (role == :unknown
      and operand_roles(frame, value).has(:vertical)
      and depends_on_vertical(frame, value))
}

// The same for each of the values that are passed to a function, or held by a group, called
// `context`.
pub fn are_vertical(frame: Frame, context: Str, values: [Argument]) -> List<Bool> {
  names: List<Text> = if is_setter(context, values) {
    [context]
  } else {
    value_names(frame, context, values)
  }

  List.filled_by(values.size, at => {
    is_vertical_value(frame, frame.role_of_name(context, names[at]), values[at].value)
  })
}
