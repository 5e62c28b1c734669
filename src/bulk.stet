// Finds a line that would take too long to check, without doing the work.
//
// Multiplying out a product repeats its factors, and mirroring repeats an item or a width. Where
// those are nested, each level multiplies the size of the line.
import ./frame { Frame, Reading, Role }
import ./lines { may_make_pair }
import ./mirror { value_names }
import ./naming { Naming }
import ./parameters { with_parameters }
import ./source { Module }
import ./syntax { Argument, Expr, Statement, all_actions }
import ./vocabulary { Vocabulary }
import ./widths { find_width }
import ./wrappers { wrapper }

// A line's cost is the size that it grows to, times the depth of its calls. A line
// that's just long may cost more, as long as that's within `max_growth` times its written size.
const max_cost = 10_000.0
const max_growth = 10.0

// How deeply conditionals may be nested, or mins and maxes. Each reworks all those inside it.
const max_choices = 32

// How many terms a value may have once it's mirrored and multiplied out, and how many names and
// numbers in all. These are floats, since they can be astronomical.
data Bulk { terms: F64, size: F64 }

// Any of the names in `assigned` may hold a position.
data Gauge { frame: read Frame, assigned: Set<Text> }

pub fn oversized_line(module: Module, vocabulary: Frozen<Vocabulary>) -> Int? {
  // Making a pair's own frame is part of the work, so this one just reads names.
  frame = Frame.without_code(Naming(vocabulary), Reading { hints_count: true })
  var lines = List<Int>()
  for scope in module.scopes {
    pairs = scope.pairs.map(pair => with_parameters(pair, frame.naming))
    lines.append(
      oversized_among(frame, pairs.flat_map(pair => pair.ltr.statements + pair.rtl.statements))
    )
    layouts = scope.layouts.filter(
      layout => not layout.is_ignored() and may_make_pair(layout, frame.naming)
    )
    lines.append(oversized_among(frame, layouts.flat_map(layout => layout.statements())))
  }

  lines.min()
}

fn oversized_among(frame: Frame, block: [Statement]) -> List<Int> {
  var assigned = Set<Text>()
  for action in all_actions(block) {
    if action is :assign(target, _) and target.last_name() is some(name) { _ = assigned.add(name) }
  }

  Gauge { frame, assigned }.oversized_lines(block)
}

pub fn is_oversized(frame: Frame, code: Expr) -> Bool {
  Gauge { frame, assigned: Set() }.is_oversized(code)
}

fn Gauge.oversized_lines(self, block: [Statement]) -> List<Int> {
  block.flat_map(statement => {
    is_oversized = statement.action.parts().any(part => @is_oversized(part))
    if is_oversized { [statement.line] } else { @oversized_lines(statement.body) }
  })
}

fn Gauge.is_oversized(self, expr: Expr) -> Bool {
  // What's inside a call is simplified again for each one that's around it, and what's inside
  // nested wrappers is searched for positions too.
  wrappers = nesting(expr, part => @wraps_position(part))
  depth = max(nesting(expr, part => part is :call(_, _)), 1) + 3 * max(wrappers - 1, 0)
  cost = @bulk(expr).size * F64(depth)
  (cost > max_cost and cost > max_growth * written_size(expr))
    or nesting(expr, part => part.conditional() is not none) > max_choices
    or nesting(expr, part => part.is_extreme()) > max_choices
}

fn nesting(expr: Expr, counts: fn(Expr) -> Bool) -> Int {
  (expr.parts().map(part => nesting(part, counts)).max() else 0)
    + (if counts(expr) { 1 } else { 0 })
}

fn written_size(expr: Expr) -> F64 { 1.0 + expr.parts().sum(written_size) }

fn Gauge.bulk(self, expr: Expr) -> Bulk {
  if expr.unrounded() is some(exact) { return @bulk(exact) }
  parts = expr.parts().map(part => @bulk(part))
  total = Bulk { terms: parts.sum(part => part.terms), size: parts.sum(part => part.size) }
  match expr {
    :sum(_) | :negative(_) => total
    :product(_, _) => times(parts[0], parts[1])
    :quotient(_, _) => times(parts[0], Bulk { terms: 1.0, size: parts[1].size })
    _ if expr.is_extreme() => total
    _ if expr.conditional() is not none => conditional(parts[0], parts[1], parts[2])
    :call(callee, values) =>
      @operand(expr, total.size + @repeated_width(callee.last_name() else "", values, parts[1..]))
    :group(_, items) => @operand(expr, total.size + 1.0 + @repeated_width("", items, parts))
    else => @operand(expr, total.size + 1.0)
  }
}

fn times(left: Bulk, right: Bulk) -> Bulk {
  Bulk { terms: left.terms * right.terms, size: left.size * right.terms + right.size * left.terms }
}

// It's worked out as `second + (first - second) * condition`, unless that difference is long.
fn conditional(first: Bulk, condition: Bulk, second: Bulk) -> Bulk {
  both = Bulk { terms: first.terms + second.terms, size: first.size + second.size + condition.size }
  if both.terms > 128.0 { return both }

  // A long condition is repeated as its hash.
  repeats = second.size + both.terms * condition.size.clamp(0.0, 20.0)
  Bulk { terms: both.terms + second.terms, size: both.size + repeats }
}

// A point becomes `width - a.left`, and a left edge `width - a.width - a.x`.
fn Gauge.operand(self, expr: Expr, size: F64) -> Bulk {
  if @wraps_position(expr) {
    // `gap or a.left` becomes `width - gap if gap else a.right`.
    return Bulk { terms: 3.0, size: if wrapper(expr) == :either { 2.0 * size } else { size + 4.0 } }
  }

  role = @role(expr)
  if role == :box { return Bulk { terms: 3.0, size: 2.0 * size + 1.0 } }
  if role == :point { Bulk { terms: 2.0, size: size + 1.0 } } else { Bulk { terms: 1.0, size } }
}

fn Gauge.role(self, expr: Expr) -> Role {
  role = @frame.role_in_tuple(expr) else @frame.role_of_target(expr)
  if role == :unknown and expr.last_name() is some(name) and @assigned.has(name) {
    :box
  } else {
    role
  }
}

fn Gauge.wraps_position(self, expr: Expr) -> Bool {
  wrapper(expr) is not none and @has_position(expr)
}

fn Gauge.has_position(self, expr: Expr) -> Bool {
  @role(expr) is :point | :box or expr.parts().any(part => @has_position(part))
}

// A width among some values is repeated in each x beside it.
fn Gauge.repeated_width(self, context: Str, values: [Argument], bulks: [Bulk]) -> F64 {
  names = value_names(@frame, context, values)
  at = find_width(names) else return 0.0
  bulks[at].size * F64(names.count(name => @frame.role_of_name(context, name) == :box))
}
