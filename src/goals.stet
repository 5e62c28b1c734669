// Works out the value that an override should leave for each default, by running the branch that
// would mirror the defaults line for line.
import ./algebra { key }
import ./flips { is_flip, is_move, turned, turned_over }
import ./frame { Frame }
import ./lines { Line, at_once, new_value, things_of }
import ./mirror { are_still, are_vertical, is_sideways, is_vertical_value, mirror, opposite }
import ./naming { goes_through }
import ./script { Script }
import ./syntax { Action, Argument, Expr }
import ./values { RunState, Values }

pub data Goal {
  mirrored: Action,  // The default's mirror image, as that branch would write it.
  wanted: Expr,      // The value that it stores, or its call.
  original: Expr,    // The same for the default itself.
  needs_mirroring: Bool,
}

pub fn Goal.fixed(default: Line, original: Expr) -> Goal {
  Goal { mirrored: default.action, wanted: original, original, needs_mirroring: false }
}

// Both go by the place of a line.
pub data Goals {
  of_default: Map<Size, Goal> = Map(),
  // What the line, or its mirror image, is taken to leave in its target.
  held: Map<Size, Expr> = Map(),
}

// The defaults and their mirror images, run side by side.
data Runs {
  frame: read Frame,
  original: RunState = RunState {},
  // An item is mirrored by the width that it ends up with, so this has those from the start.
  mirrored: RunState,
  widths: RunState = RunState {},  // The mirrored widths, as they've been set so far.
  set_widths: Set<Text>,
}

pub fn goals_of(frame: Frame, script: Script, edit values: Values) -> Goals {
  set_widths = things_of(script.lines, line => {
    line.is_default
      and line.action.target() is some(target)
      and (frame.usage.holds_width(target) or target == frame.container)
  })

  var first = Runs { frame, mirrored: RunState {}, set_widths }
  goals = first.run(script, edit values)
  if set_widths.is_empty() { return goals }
  var second = Runs { frame, mirrored: first.widths, set_widths }
  second.run(script, edit values)
}

fn Runs.run(edit self, script: Script, edit values: Values) -> Goals {
  lines = script.lines
  flipped = Set.of(lines.filter_map(line => if script.trusts_flips {
    turned_over(@frame, line).map(key)
  } else {
    none
  }))

  for path in unmirrored_inputs(@frame, script, flipped) {
    image = turned(@frame, path, values.record(RunState {}, path, path)) else continue
    values.set(edit @mirrored, opposite(@frame, path), values.of(@mirrored, image))
  }

  var goals = Goals {}
  for group in at_once(lines) {
    if not lines[group[0]].is_default {
      for at in group {
        goals.held[at] = values.of(@mirrored, lines[at].action.target() else continue)
      }

      continue
    }

    originals = group.map(at => values.of(@original, new_value(lines[at].action)))
    for index, at in group {
      is_flipped = lines[at].thing is some(thing) and flipped.has(thing)
      goals.of_default[at] = @goal(lines[at], originals[index], is_flipped, edit values)
    }

    for index, at in group {
      goals.held[at] =
        @store(lines[at], originals[index], goals.of_default[at], edit values) else continue
    }
  }

  goals
}

// Lists the things that a layout sets, and that start out the same in both directions.
fn unmirrored_inputs(frame: Frame, script: Script, flipped: Set<Text>) -> List<Expr> {
  defaults = things_of(script.lines, line => line.is_default)
  overridden = things_of(script.lines, line => not line.is_default)
  script.lines.filter_map(line => {
    thing = try line.thing
    is_own = not script.mirrored_inputs.has(thing)
    is_unmirrored = if defaults.has(thing) {
      flipped.has(thing) or (is_own and script.helpers.has(thing) and not overridden.has(thing))
    } else {
      not defaults.has(key(opposite(frame, line.action.parts()[0])))
        and (is_flip(frame, line) or (is_own and is_move(frame, line)))
    }

    if is_unmirrored { line.action.target() } else { none }
  })
}

fn Runs.goal(self, line: Line, original: Expr, is_flipped: Bool, edit values: Values) -> Goal {
  // A default that's marked as fixed, or that sets a fixed item, only has to keep its own value.
  claim if line.statement.mark == :fixed
      or (line.action is :assign(item, _) | :step(item, _) and goes_through(item, @frame.naming)) {
    result.mirrored == line.action and result.wanted == original
  }

  target = line.action.target()
  if line.is_fixed(@frame.naming) { return Goal.fixed(line, original) }

  mirrored = mirror(@frame, line.action)
  var code = new_value(mirrored)
  role = target.map(path => @frame.role_of_target(path)) else :unknown
  is_number =
    role is not (:unknown | :vertical) and values.wording(original) is not some(:string(_, _))
  if is_flipped and is_number and target is some(path) {
    unmirrored = values.record(@original, path, original)
    code = turned(@frame, path, unmirrored) else unmirrored
  } else if not @set_widths.is_empty() and not are_still(@frame, line.action.targets()) {
    code = new_value(mirror(@frame, match line.action {
      :step(path, amount) if not @set_widths.has(key(path)) =>
        :step(path, @with_widths_so_far(amount, edit values))
      :assign(path, _) | :step(path, _) => :assign(
        path,
        @with_widths_so_far(new_value(line.action), edit values, path.last_name() else ""),
      )
      else => line.action.map_parts(call => @with_widths_so_far(call, edit values))
    }))
  }

  wanted = if is_vertical_value(@frame, role, code) or are_still(@frame, line.action.targets()) {
    @vertical_value(values, code)
  } else {
    @value(values, code, target?.last_name() else "")
  }

  needs_mirroring = mirrored.target() != target or not values.are_equal(wanted, original)
  Goal { mirrored, wanted, original, needs_mirroring }
}

// Puts a symbol in place of each width that a default reads, to tell it from those that mirroring
// adds. A vertical value is left to read what the defaults do. `context` is what a group is called.
fn Runs.with_widths_so_far(self, code: Expr, edit values: Values, context: Str = "") -> Expr {
  if code.last_name() is none or not @set_widths.has(key(code)) {
    return match code {
      :call(callee, given) => :call(
        @with_widths_so_far(callee, edit values),
        @widths_among(callee.last_name() else "", given, edit values),
      )
      :group(brackets, items) => :group(brackets, @widths_among(context, items, edit values))
      else => code.map_parts(part => @with_widths_so_far(part, edit values))
    }
  }

  width = opposite(@frame, code)
  values.record(@widths, width, values.of(@widths, width))
}

fn Runs.widths_among(self, context: Str, given: [Argument], edit values: Values) -> List<Argument> {
  vertical = are_vertical(@frame, context, given)
  List.filled_by(given.size, at => {
    if vertical[at] { return given[at] }
    label = given[at].label
    Argument { label, value: @with_widths_so_far(given[at].value, edit values, label else "") }
  })
}

fn Runs.store(edit self, line: Line, original: Expr, goal: Goal, edit values: Values) -> Expr? {
  (target, other) = (try line.action.target(), try goal.mirrored.target())
  values.set(edit @original, target, original)

  // What `y = draw(x=8)` returns is the same, once the call is mirrored.
  held = if are_still(@frame, line.action.targets()) { original } else { goal.wanted }
  edit state = if @set_widths.has(key(target)) { @widths } else { @mirrored }
  values.set(edit state, other, held)
  held
}

// The value of mirrored code. Its fixed and vertical parts read what the defaults themselves do.
fn Runs.value(self, values: Values, code: Expr, context: Str = "") -> Expr {
  if @frame.naming.is_fixed(code) { return values.of(@original, code) }
  match code {
    :call(callee, arguments) =>
      :call(@value(values, callee), @arguments(values, callee.last_name() else "", arguments))
    :group(brackets, items) => :group(brackets, @arguments(values, context, items))
    else => values.read(@mirrored, code, part => @value(values, part))
  }
}

fn Runs.arguments(self, values: Values, context: Str, arguments: [Argument]) -> List<Argument> {
  vertical = are_vertical(@frame, context, arguments)
  List.filled_by(arguments.size, at => {
    (label, code) = (arguments[at].label, arguments[at].value)
    value = if vertical[at] {
      @vertical_value(values, code)
    } else {
      @value(values, code, label else "")
    }

    Argument { label, value }
  })
}

fn Runs.vertical_value(self, values: Values, code: Expr) -> Expr {
  if is_sideways(@frame, code) { return @value(values, code) }
  values.read(@original, code, part => @vertical_value(values, part))
}
