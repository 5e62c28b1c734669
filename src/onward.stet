// Recognizes a call that takes a position and returns the next one, as in `x = draw(word, x)`. It's
// given the mirror image, so what it returns is mirrored already. It's also the same edge of the
// item, whereas through.stet, which is tried next, takes a call to return a point.
part of mirror

const arithmetic_functions: List<Text> = [
  "abs", "ceil", "float", "floor", "int", "max", "min", "pow", "round", "sum", "trunc",
]

// `x = width - f(x)` counts too. Otherwise it would become `x = f(x)`, which doesn't turn back.
fn is_passed_onward(frame: Frame, position: Expr, value: Expr) -> Bool {
  operands(value).any(call => {
    carries(frame, call, position)
      and [call, reflect(frame, call, frame.width_at(position))].any(
        form => key(form) == key(value)
      )
  })
}

// Mirrors a value that's a step away from one of those, such as `draw(word, x) + gap`.
fn stepped_onward(frame: Frame, position: Expr, value: Expr) -> Expr? {
  calls = operands(value).filter(operand => carries(frame, operand, position))
  call = try call_placing_whole(frame, value, calls)
  width = frame.width_at(alike(frame, position))
  whole = mirror_operands(frame, value, operand => if is_same(operand, call) {
    reflect(frame, alike(frame, operand), width)
  } else {
    image(frame, operand)
  })

  as_number(reflect(frame, whole, width))
}

pub fn is_arithmetic_function(callee: Expr) -> Bool {
  (callee is :variable(name) and arithmetic_functions.has(name))
    or callee is :attribute(:variable("math"), _)
}

// In `a.left = f(y=a.left)`, the mirrored call isn't given a.right.
fn carries(frame: Frame, call: Expr, position: Expr) -> Bool {
  is_given(call, position) and is_given(alike(frame, call), alike(frame, position))
}

fn is_given(call: Expr, position: Expr) -> Bool {
  call is :call(callee, values)
    and not is_arithmetic_function(callee)
    and values.any(argument => depends_on(argument.value, position))
}
