// Chooses the line that an override is told to have.
import ./algebra { key, tidy }
import ./flips { turned }
import ./goals { Goal }
import ./lines { Line, new_value }
import ./mirror { are_still }
import ./printing { print }
import ./spelling { spelled }
import ./syntax { Action, Expr, difference, replaced }
import ./values { RunState, Values }

// Returns a line that leaves a default's mirror image, where things stand as in `state`, or none if
// it needs a value that has been overwritten.
pub fn mending_line(values: Values, state: RunState, default: Line, goal: Goal) -> Action? {
  if values.comes_to(state, new_value(goal.mirrored), goal.wanted) { return goal.mirrored }
  may_flip = not are_still(values.frame, default.action.targets())
  code = try (spelled(values, state, goal.wanted, may_flip)
    else from_default(values, state, default, goal))
  target = goal.mirrored.target() else return Action.other(code)
  if default.action is :step(_, _) { step_to(target, code) } else { Action.assign(target, code) }
}

// Works out the mirror image from the value that the default left.
fn from_default(values: Values, state: RunState, default: Line, goal: Goal) -> Expr? {
  target = try default.action.target()
  code = turned(values.frame, target, target) else target
  if values.comes_to(state, code, goal.wanted) { code } else { none }
}

// Returns the last line of a flip that has to end at this value.
pub fn flip_ending(values: Values, state: RunState, target: Expr, wanted: Expr) -> Action? {
  step_to(target, try spelled(values, state, wanted, true))
}

// Writes an assignment as a step, if it is one.
fn step_to(target: Expr, code: Expr) -> Action {
  if code.is_sequence(_ => false) { return :assign(target, code) }
  amount = replaced(code, target, :number("0"))
  if key(amount) != key(difference(code, target)) { return :assign(target, code) }
  :step(target, with_sign_outside(amount))
}

// A step is shown with `-=` just if its amount is a negative on the outside, and what's inside is
// then simplified. So an amount that comes to `-2 * gap` is negated twice, to be shown as
// `-= 2 * gap`. Any other has 0 added, so that `-(1 - 3)` is shown as `+= 2`, and not as `-= -2`.
fn with_sign_outside(amount: Expr) -> Expr {
  goes_back = print(tidy(amount)).starts_with("-")
  if goes_back { :negative(:negative(amount)) } else { :sum([amount, :number("0")]) }
}
