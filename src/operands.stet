// Finds the names, numbers and calls that a value's arithmetic works on, and which of them count.
import ./algebra { key }
import ./syntax { Expr, conditional_of, map_values, replaced, stand_in, stand_in_for }
import ./wrappers { wrapper }

// Whether this is something that arithmetic works on, and not arithmetic itself.
pub fn is_operand(expr: Expr) -> Bool {
  if wrapper(expr) is not none { return true }
  not expr.is_arithmetic()
    and not expr.is_extreme()
    and expr.unrounded() is none
    and expr.conditional() is none
}

pub fn operands(expr: Expr) -> List<Expr> {
  if is_operand(expr) { return [copy expr] }
  parts: List<Expr> = if expr.conditional() is some((first, _, second)) {
    [first, second]
  } else {
    expr.parts()
  }

  parts.flat_map(operands)
}

pub fn map_operands(
  expr: Expr,
  change_condition: fn(Expr) -> Expr,
  change: fn(Expr) -> Expr,
) -> Expr {
  if is_operand(expr) { return change(expr) }
  if expr.conditional() is some((first, condition, second)) {
    return conditional_of(
      map_operands(first, change_condition, change),
      change_condition(condition),
      map_operands(second, change_condition, change),
    )
  }

  if expr is :call(function, values) {
    return :call(
      function,
      map_values(values, value => map_operands(value, change_condition, change)),
    )
  }

  expr.map_parts(part => map_operands(part, change_condition, change))
}

// Whether a value reads a path anywhere, even in a call or a condition. `x - x` doesn't.
pub fn depends_on(value: Expr, path: Expr) -> Bool {
  value.contains(path) and is_changed_by_hiding(value, replaced(value, path, stand_in))
}

// The same for some of a value's operands, but what's in a call or a condition doesn't count. Each
// has a stand-in of its own, so that one doesn't cancel another.
pub fn depends_on_operands(value: Expr, among: [Expr]) -> Bool {
  hidden = map_operands(
    value,
    condition => condition,
    operand => if among.has(operand) { stand_in_for(operand) } else { operand },
  )
  is_changed_by_hiding(value, hidden)
}

// `hidden` has stand-ins for some parts of the value. If those cancel, so do the stand-ins. Such
// parts mustn't count, since the advice leaves them out and has to mirror back in the same way.
fn is_changed_by_hiding(value: Expr, hidden: Expr) -> Bool { key(hidden) != key(value) }
