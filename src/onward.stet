// Recognizes a call that takes a position and returns the next one, as in `x = draw(word, x)`. It's
// given the mirror image, so what it returns is mirrored already.
part of mirror

const arithmetic_functions: List<Text> = [
  "abs", "ceil", "float", "floor", "int", "max", "min", "pow", "round", "sum", "trunc",
]

// `x = width - f(x)` counts too. Otherwise it would become `x = f(x)`, which doesn't turn back.
fn is_passed_onward(frame: Frame, position: Expr, value: Expr) -> Bool {
  operands(value).any(call => {
    carries(frame, call, position)
      and [call, reflect(frame, call, frame.width_at(position))].any(
        form => key(form) == key(value)
      )
  })
}

// Mirrors a value that's a step away from one of those, such as `draw(word, x) + gap`.
fn stepped_onward(frame: Frame, position: Expr, value: Expr) -> Expr? {
  calls = operands(value).filter(operand => carries(frame, operand, position))
  if calls.is_empty() { return none }

  // Beside another position, as in `x = x + advance(word, x)`, the call is the step.
  unmoved = key(value)
  for is_mirrored in [true, false] {
    moved = nudged_where(value, operand => {
      if is_mirrored {
        frame.role_of_value(operand) is :point | :box
      } else {
        is_unmirrored_position(frame, operand)
      }
    })

    if key(moved) != unmoved { return none }
  }

  call = try only_one_used(calls, value)
  moved = nudged_where(value, operand => is_same(operand, call))
  if key(moved) != key(plus_one(value)) and key(plus_one(moved)) != unmoved { return none }
  width = frame.width_at(alike(frame, position))
  whole = mirror_operands(frame, value, operand => if is_same(operand, call) {
    reflect(frame, alike(frame, operand), width)
  } else {
    image(frame, operand)
  })

  as_number(reflect(frame, whole, width))
}

// A call that cancels doesn't count, since the advice leaves it out.
fn only_one_used(calls: [Expr], value: Expr) -> Expr? {
  var found: Expr? = none
  for call in calls {
    if found is some(first) and is_same(call, first) { continue }
    if is_same(nudged_where(value, operand => is_same(operand, call)), value) { continue }
    if found is not none { return none }
    found = call
  }

  found
}

fn is_same(left: Expr, right: Expr) -> Bool { key(left) == key(right) }

pub fn is_arithmetic_function(callee: Expr) -> Bool {
  (callee is :variable(name) and arithmetic_functions.has(name))
    or callee is :attribute(:variable("math"), _)
}

// In `a.left = f(y=a.left)`, the mirrored call isn't given a.right.
fn carries(frame: Frame, call: Expr, position: Expr) -> Bool {
  is_given(call, position) and is_given(alike(frame, call), alike(frame, position))
}

fn is_given(call: Expr, position: Expr) -> Bool {
  call is :call(callee, values)
    and not is_arithmetic_function(callee)
    and values.any(argument => depends_on(argument.value, position))
}
