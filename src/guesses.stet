// Rules out a guess at the width of a bare x, where the code has no such width to go by.
import ./drift { reads }
import ./frame { Frame }
import ./source { Pair }
import ./syntax { Expr, Statement }

const x = Expr.variable("x")
const between_names = ascii_set_where(c => not c.is_letter() and not c.is_digit() and c != '_')

// Whether a block allows the frame's reading. x can't be the left edge of something if it's read
// after that one's width has changed, as when it's carried from one of a loop's items to the next.
pub fn allows_reading(block: [Statement], frame: Frame) -> Bool {
  width = frame.width_at(x) else return true
  is_current_after(block, width, true) is not none
}

// Returns whether x has been set since the width last changed, or none if it's read when it hasn't.
fn is_current_after(block: [Statement], width: Expr, at_start: Bool) -> Bool? {
  var is_current = at_start, other_ways = true
  for at, statement in block {
    // An `else` or a `case` runs in place of what's before it.
    if statement.flow == :clause and at > 0 {
      (other_ways, is_current) = (other_ways and is_current, at_start)
    }

    sets_x = statement.action is :assign(target, value) and target == x and not value.contains(x)
    if not is_current and not sets_x and reads(statement.action, x) { return none }
    if statement.sets().any(path => width.contains(path)) { is_current = false }
    if sets_x or statement.also_sets.has(x) or statement.flow is :jump(_) { is_current = true }
    if statement.flow == :definition { continue }

    // A loop begins again with what its body has left.
    is_loop = statement.flow == :catches(:to_loop)
    after = try is_current_after(statement.body, width, is_current)
    if is_loop and is_current and not after {
      _ = try is_current_after(statement.body, width, false)
    }

    has_else = statement.body.last()?.flow == :clause
    may_skip_body = is_loop or (statement.flow == :choice and not has_else)
    is_current = after and (is_current or not may_skip_body)
  }

  is_current and other_ways
}

// A variable that a width is read from, and the lines where a branch hasn't set it yet, or is
// outside the loop that does.
pub data Unset { name: Text, lines: Set<Int> }

pub fn unset_variables(pair: Pair, width: Expr) -> List<Unset> {
  var found = List<Unset>()
  width.walk(part => if part is :variable(name) {
    var lines = Set<Int>()
    for branch in [pair.ltr.statements, pair.rtl.statements] {
      if branch.any(outer => outer.with_inner().any(inner => gives_value(inner, part))) {
        _ = add_unset_lines(branch, part, edit lines)
      }
    }

    found.push(Unset { name, lines })
  })

  found
}

// Returns whether the variable is set after the block.
fn add_unset_lines(block: [Statement], variable: Expr, edit lines: Set<Int>) -> Bool {
  for statement in block {
    if not gives_value(statement, variable) {
      _ = lines.add(statement.line)
      if add_unset_lines(statement.body, variable, edit lines) { return true }
    } else if statement.flow != :catches(:to_loop) {
      return true
    }
  }

  false
}

fn gives_value(statement: Statement, variable: Expr) -> Bool {
  statement.sets().has(variable) and statement.action.as_step() is none
}

pub fn Unset.is_used_by(self, line: Int, code: Str) -> Bool {
  @lines.has(line) and code.split_in(between_names).has(@name)
}
