// Lists a layout's lines in the order that they run, each with what it sets and how.
import ./algebra { key }
import ./fingerprint { fingerprint }
import ./mirror { is_arithmetic_function }
import ./naming { Naming }
import ./source { Layout }
import ./syntax { Action, Expr, Form, Hole, Statement, all_actions, element, replaced }

// What a line does with the old value of the thing that it sets.
pub type OldValue =
  | dropped
  | built_on
  | negated
  | passed_on  // Through a lookup, or a call that isn't arithmetic.

pub data Line {
  statement: Statement,
  action: Action,  // The statement's, but with `a *= b` and its like written out.
  thing: Text?,    // The key of what it sets.
  old_value: OldValue = :dropped,
  is_default: Bool = false,
  is_chosen: Bool = false,
  if_line: Int = 0,
  is_in_loop: Bool = false,  // One of the override's own.
}

// A quick test, which is safe on lines of any size. A layout that fails it isn't checked or
// refused.
pub fn may_make_pair(layout: Layout, naming: Naming) -> Bool {
  var names = Set<Text>()
  for override in layout.overrides {
    for default in override.defaults { names.extend(subjects(default.statement.action, naming)) }
    for action in all_actions(override.statements) {
      if subjects(action, naming).any(name => names.has(name)) or may_flip(action) { return true }
    }
  }

  false
}

fn may_flip(action: Action) -> Bool {
  not action.targets().is_empty() and action.parts().any(has_minus)
}

fn has_minus(code: Expr) -> Bool { code is :negative(_) or code.parts().any(has_minus) }

// The last names of what a statement sets or calls, with opposites made the same.
fn subjects(action: Action, naming: Naming) -> List<Text> {
  paths: List<Expr> = if action is :other(:call(callee, _)) { [callee] } else { action.targets() }
  paths.map(path => naming.vocabulary.opposites.fold(path.without_indexes().last_name() else ""))
}

pub fn lines_of(layout: Layout) -> List<Line> {
  var lines = List<Line>()
  for override in layout.overrides {
    for default in override.defaults {
      line = Line.of(default.statement)
      lines.push(Line {
        ..line,
        is_default: true,
        is_chosen: default.is_chosen,
        if_line: override.line,
      })
    }

    lines.append(override.statements.map(each => Line { ..Line.of(each), if_line: override.line }))
  }

  with_old_values(unpacked(lines))
}

// The same for the block under a line.
pub fn Line.inner(self) -> List<Line> {
  is_in_loop = @is_in_loop or @statement.flow == :catches(:to_loop)
  with_old_values(unpacked(@statement.body.map(each => Line { ..Line.of(each), is_in_loop })))
}

pub fn with_inner(lines: [Line]) -> List<Line> {
  lines.flat_map(line => [line] + with_inner(line.inner()))
}

pub fn Line.is_fixed(self, naming: Naming) -> Bool {
  @statement.mark == :fixed or (@action.target() is some(target) and naming.is_fixed(target))
}

pub fn Line.is_ignored(self) -> Bool { @statement.mark == :ignore }

// What some of the lines set.
pub fn things_of(lines: [Line], counts: fn(Line) -> Bool) -> Set<Text> {
  Set.of(lines.filter_map(line => if counts(line) { line.thing } else { none }))
}

// Lists the places of the lines, with those that are made at once together.
pub fn at_once(lines: [Line]) -> List<List<Size>> {
  var groups = List<List<Size>>()
  for at, line in lines {
    if not line.statement.is_joined { groups.push([]) }
    groups[groups.size - 1].push(at)
  }

  groups
}

fn Line.of(statement: Statement) -> Line {
  action = written_out(statement.action) else statement.action
  Line { statement, action, thing: action.target().map(key) }
}

// What an action leaves in its target, or else its one expression.
pub fn new_value(action: Action) -> Expr {
  match action {
    :step(target, amount) => :sum([target, amount])
    :assign(_, value) | :give(_, value) | :other(value) => value
  }
}

fn written_out(action: Action) -> Action? {
  :other(:form(Form { holes: [left, right], .. })) = action else return none
  if not left.before.is_empty() { return none }
  operator = try right.before.strip_suffix("= ")
  holes: List<Hole> = [left, Hole { ..right, before: "{operator} " }]
  Action.assign(left.value, match operator {
    " *" => :product(left.value, right.value)
    " /" => :quotient(left.value, right.value)
    else => :form(Form {
      holes: holes.map(hole => Hole { ..hole, precedence: :atom }),
      end: "",
      precedence: :bits,
      is_unordered: operator == " |",
    })
  })
}

// `x, y = corner` sets one thing, unless another line sets x by itself. Then it's `x = corner[0]`
// and `y = corner[1]`.
fn unpacked(take lines: List<Line>) -> List<Line> {
  things = Set.of(lines.filter_map(line => line.thing))
  lines.flat_map(line => {
    :assign(:group(_, targets), value) = line.action else return [copy line]
    if not targets.all(target => target.is_plain())
        or not targets.any(target => things.has(key(target.value))) {
      return [copy line]
    }

    List.filled_by(targets.size, at => Line {
      ..line,
      statement: Statement { ..line.statement, is_joined: line.statement.is_joined or at > 0 },
      action: :assign(targets[at].value, element(value, at)),
      thing: key(targets[at].value),
    })
  })
}

// The old value may come through a variable of the override's own, as in `old = x; x = -old`.
fn with_old_values(take lines: List<Line>) -> List<Line> {
  defaults = things_of(lines, line => line.is_default)
  var saved = Map<Expr, Expr>()
  for edit line in lines {
    target = line.action.target() else continue
    value = new_value(line.action)
    line.old_value = old_value_in(with_saved(value, target, saved), target)
    if target is :variable(name) and not defaults.has(name) and not value.contains(target) {
      saved[target] = value
    }
  }

  lines
}

fn with_saved(value: Expr, target: Expr, saved: Map<Expr, Expr>) -> Expr {
  if value == target { return copy value }
  saved.get(value) else value.map_parts(part => with_saved(part, target, saved))
}

fn old_value_in(value: Expr, target: Expr) -> OldValue {
  found = uses(value, target, :built_on)
  if found.is_empty() { return :dropped }
  if found.has(:passed_on) { return :passed_on }
  if not found.has(:built_on) { return :negated }

  // It's both added and subtracted in `x += width - 2 * x`, and in `x += (goal - x) / 2`.
  after_one_more = Expr.sum([replaced(value, target, :sum([target, :number("1")])), :number("1")])
  if fingerprint(after_one_more, []) == fingerprint(value, []) { :negated } else { :built_on }
}

// Lists how a value uses a path, if the value as a whole is used in this `way`.
fn uses(value: Expr, path: Expr, way: OldValue) -> List<OldValue> {
  if value == path { return [way] }
  match value {
    :negative(inner) => uses(inner, path, way.times(-1))
    :product(left, right) | :quotient(left, right) =>
      uses(left, path, way.times(sign(right))) + uses(right, path, way.times(sign(left)))
    _ if value.conditional() is some((first, _, second)) =>
      uses(first, path, way) + uses(second, path, way)
    else => {
      is_opaque = match value {
        :call(callee, _) => not is_arithmetic_function(callee)
        :form(form) => form.end.ends_with("]")
        else => value.owner() is not none
      }

      value.parts().flat_map(part => uses(part, path, if is_opaque { :passed_on } else { way }))
    }
  }
}

fn sign(factor: Expr) -> Int {
  if factor is :negative(_) { -1 } else { 1 }
}

fn OldValue.times(self, sign: Int) -> OldValue {
  match self {
    :built_on if sign < 0 => :negated
    :negated if sign < 0 => :built_on
    else => self
  }
}
