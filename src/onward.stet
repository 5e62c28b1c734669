// Recognizes a call that takes a position and returns the next one, as in `x = draw(word, x)`. It's
// given the mirror image, so what it returns is mirrored already.
part of mirror

const arithmetic_functions: List<Text> = [
  "abs", "ceil", "float", "floor", "int", "max", "min", "pow", "round", "sum", "trunc",
]

// `x = width - f(x)` counts too. Otherwise it would become `x = f(x)`, which doesn't turn back.
fn is_passed_onward(frame: Frame, position: Expr, value: Expr) -> Bool {
  operands(value).any(call => {
    is_given(call, position)
      and [call, reflect(frame, call, frame.width_at(position))].any(
        form => key(form) == key(value)
      )
      // In `a.left = f(y=a.left)`, the mirrored call isn't given a.right.
      and is_given(alike(frame, call), alike(frame, position))
  })
}

fn is_given(call: Expr, position: Expr) -> Bool {
  :call(callee, values) = call else return false
  if callee is :variable(name) and arithmetic_functions.has(name) { return false }
  callee is not :attribute(:variable("math"), _) and values.any(argument => {
    argument.value.contains(position)
      and key(replaced(argument.value, position, :variable("#"))) != key(argument.value)
  })
}
