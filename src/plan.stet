// Decides which of an override's lines is judged by which default, and which defaults have none.
import ./algebra { action_key, key }
import ./calls { Calls }
import ./flips { coordinate_owner, distance_between, is_flip, is_move }
import ./frame { Frame }
import ./goals { Goal }
import ./lines { Line, new_value, with_inner }
import ./order { paths }
import ./syntax { Expr }
import ./variants { with_vertical_items_swapped }

// The ways to write that a side has no margin.
pub const no_distances: List<Expr> = [
  :number("0"),
  :variable("None"),
  :variable("False"),
  :string("", false),
  :string("0", false),
  :string("0px", false),
  :string("none", false),
]

// What's done with the value that an override's line sets.
pub type Task =
  | follow
  | drop
  | trust                        // It's taken to be the mirror image.
  | judge(defaults: List<Size>)  // It has to mirror the first, or else one of the others.

// A default that needs another line if it isn't left right, and the place that this has to come
// after.
pub data Owed { default: Size, after: Size, debt: Debt }
pub type Debt = counterpart | undoing | waived

// A flip that has no default, which may take several lines.
pub data Flip { first: Size, is_ignored: Bool }

// Lines and defaults go by their places.
pub data Plan {
  tasks: List<Task>,
  noted: Set<Size> = Set(),
  owed: List<Owed> = [],
  // The lines whose values a later default overwrites, each with the default that it replaced.
  interim: Map<Size, Size> = Map(),
  flips: Map<Size, Flip> = Map(),  // By their last lines.
  replaces: Bool = false,          // Whether any line replaces a default.
}

// The last line that sets each thing.
data Setters {
  defaults: Map<Text, Size> = Map(),
  images: Map<Text, Size> = Map(),  // The defaults whose mirror images do.
  overrides: Map<Text, Size> = Map(),
  movers: Map<Text, Size> = Map(),  // The overrides' lines again, by `moved_with`.
  interim: Map<Size, Size> = Map(),
  ignored_defaults: Set<Text> = Set(),
  ignored: Set<Text> = Set(),  // What an override sets on a marked line, or inside a block.
}

pub fn plan(
  frame: Frame,
  lines: [Line],
  goals: Map<Size, Goal>,
  calls: Calls,
  helpers: Set<Text>,
) -> Plan {
  var result = Plan { tasks: List.filled(lines.size, Task.follow) }
  result.find_replacements(frame, lines, goals)
  judged_calls = result.add_calls(calls)
  result.allow_for_notes(frame, lines, goals)
  setters = Setters.of(frame, lines, goals)
  result.interim = setters.interim
  for at, goal in goals {
    replacement = match goal.mirrored.target() {
      some(target) if setters.images[key(target)] == at =>
        result.choose_judged(frame, lines, setters, at, goal)
      none if judged_calls.has(at) or calls.forgotten.has(at) => judged_calls.get(at)
      else => continue
    }

    if setters.ignores(lines[at], goal)
        or (replacement is some(marked) and lines[marked].is_ignored()) {
      match replacement {
        some(last) => {
          result.tasks[last] = :trust
          _ = result.noted.swap_remove(last)
        }
        none => result.owed.push(Owed { default: at, after: at, debt: :waived })
      }

      continue
    }

    is_let_off = lines[at].is_chosen or (lines[at].thing is some(thing) and helpers.has(thing))
    if is_let_off or (replacement is some(last) and result.tasks[last] == :trust) { continue }
    after = setters.last_bearing_on(frame, lines[at], at, goal)
    if replacement is none {
      result.owed.push(Owed { default: at, after, debt: :counterpart })
    }

    if setters.needs_undoing(frame, lines[at], goal) {
      result.owed.push(Owed { default: at, after, debt: :undoing })
    }
  }

  result
}

fn Setters.of(frame: Frame, lines: [Line], goals: Map<Size, Goal>) -> Setters {
  var setters = Setters {}
  for at, line in lines {
    setters.ignored.extend(with_inner(line.inner()).filter_map(inner => inner.thing))
    (some(thing), some(target)) = (line.thing, line.action.target()) else continue
    if goals.get(at) is some(goal) {
      if setters.images.get(thing) is some(earlier)
          and not lines[earlier].is_ignored()
          and setters.override_of(thing, earlier) is some(replacement) {
        setters.interim[replacement] = earlier
      }

      setters.defaults[thing] = at
      setters.images[key(goal.mirrored.parts()[0])] = at
      if line.old_value == :dropped { _ = setters.ignored_defaults.swap_remove(thing) }
      if line.is_ignored() { _ = setters.ignored_defaults.add(thing) }
    } else {
      if line.is_ignored() { _ = setters.ignored.add(thing) }
      setters.overrides[thing] = at
      setters.movers[moved_with(frame, target)] = at
    }
  }

  setters
}

// The things that move together have the same one of these, as icon.left and icon.right do.
pub fn moved_with(frame: Frame, path: Expr) -> Text {
  key(if coordinate_owner(frame, path) is none { path } else { path.with_last_name("x") })
}

pub fn inputs(frame: Frame, code: Expr) -> List<Text> {
  var found = List<Text>()
  code.walk(part => if part.last_name() is not none or part.is_element() {
    found.push(moved_with(frame, part))
  })

  found
}

fn Plan.find_replacements(edit self, frame: Frame, lines: [Line], goals: Map<Size, Goal>) {
  var replaceable = Set<Text>(), unknown = Set<Text>(), updates = Map<Text, List<Size>>()
  for at, line in lines {
    thing = line.thing else {
      if not line.is_default and not only_steers(line) { _ = @noted.add(at) }
      continue
    }

    is_update = not line.is_default
      and line.statement.mark != :fixed
      and line.old_value is :built_on | :negated
    if not is_update and updates.swap_remove(thing) is some(run) { @find_flip(frame, lines, run) }
    if line.is_default or line.old_value == :dropped { _ = unknown.swap_remove(thing) }
    if goals.get(at) is some(goal) {
      replaceable.extend([
        key(goal.mirrored.parts()[0]),
        wrong_side(frame, line),
        other_item(frame, line),
      ])
      continue
    }

    if line.old_value == :passed_on { _ = unknown.add(thing) }
    if line.old_value == :passed_on or not replaceable.has(thing) { _ = @noted.add(at) }
    if replaceable.has(thing) {
      @replaces = true
      if unknown.has(thing) { @tasks[at] = :trust }
    }

    if is_update and (unknown.has(thing) or not replaceable.has(thing)) {
      updates.get_or_insert(thing, []).push(at)
    }
  }

  for _, run in updates { @find_flip(frame, lines, run) }
}

// Whether a line is the header of a block in an override, or a jump that stays inside the override.
fn only_steers(line: Line) -> Bool {
  not line.statement.body.is_empty() or (line.is_in_loop and line.statement.flow == :jump(:to_loop))
}

// A flip with no default is judged together with the steps around it.
fn Plan.find_flip(edit self, frame: Frame, lines: [Line], run: [Size]) {
  if not run.any(at => is_flip(frame, lines[at])) { return }
  for at in run { _ = @noted.swap_remove(at) }
  for at in run[..run.size - 1] { @tasks[at] = :follow }
  @flips[run[run.size - 1]] = Flip {
    first: run[0],
    is_ignored: run.any(at => lines[at].is_ignored()),
  }
}

// Of the calls that replace one default, the last is judged. Returns those, by their defaults.
fn Plan.add_calls(edit self, calls: Calls) -> Map<Size, Size> {
  var judged = Map<Size, Size>()
  for at in reverse calls.replaced.keys().sorted() {
    @replaces = true
    _ = @noted.swap_remove(at)
    if judged.get_or_insert(calls.replaced[at], at) == at { @judge(at, [calls.replaced[at]]) }
  }

  judged
}

// The side that a default's mirror image isn't on. That's its own, unless it's fixed.
fn wrong_side(frame: Frame, default: Line) -> Text {
  own = default.action.parts()[0]
  if not default.is_fixed(frame.naming) { return key(own) }
  key(own.with_last_name(frame.naming.vocabulary.opposites.swap(own.last_name() else "")))
}

// Returns right_icon.y for left_icon.y, and for anything that isn't vertical, the thing itself.
fn other_item(frame: Frame, line: Line) -> Text {
  key(with_vertical_items_swapped(frame, line.action).parts()[0])
}

// A line with a note may set something that a default reads. If it moves that or passes it on, it's
// taken to mirror it. A width that it sets is still the one to mirror by, and a later default isn't
// wrong for reading what it sets.
fn Plan.allow_for_notes(edit self, frame: Frame, lines: [Line], goals: Map<Size, Goal>) {
  if @noted.is_empty() { return }
  var last_reader = Map<Text, Size>()
  for at, goal in goals {
    for path in paths(new_value(goal.mirrored)) + paths(new_value(lines[at].action)) {
      last_reader[path] = at
    }
  }

  for at in @noted {
    target = lines[at].action.target() else continue
    reader = last_reader.get(key(target)) else continue
    if @tasks[at] != :follow { continue }
    if lines[at].old_value == :passed_on or is_move(frame, lines[at]) {
      @tasks[at] = :trust
    } else if reader > at or frame.usage.holds_width(target) or target == frame.container {
      @tasks[at] = :drop
    }
  }
}

// Finds the line that has to leave a default's mirror image.
fn Plan.choose_judged(
  edit self,
  frame: Frame,
  lines: [Line],
  setters: Setters,
  default: Size,
  goal: Goal,
) -> Size? {
  line = lines[default]
  (thing, image) = (key(line.action.parts()[0]), key(goal.mirrored.parts()[0]))
  after = max(default, setters.defaults.get(image) else default)

  // A vertical position may go to the opposite item, or the two items' may trade places.
  var defaults: List<Size> = [default]
  other = other_item(frame, line)
  if other != thing and setters.override_of(other, after) is some(at) {
    if setters.images.get(other) is some(second) {
      defaults.push(second)
    } else {
      @judge(at, defaults)
    }
  }

  side = wrong_side(frame, line)
  var last = setters.override_of(image, after) else {
    // The override may have set the wrong side instead. If that undoes it, it has to stay.
    own = try setters.override_of(side, after)
    is_undoing = setters.needs_undoing(frame, line, goal)
      and @tasks[own] != :trust
      and action_key(lines[own].action) != action_key(line.action)
    if setters.images.has(side) or is_undoing { return none }
    own
  }

  // Setting icon.left after icon.right moves the icon again.
  if not setters.images.has(side)
      and setters.override_of(side, last) is some(later)
      and distance_between(frame, lines[later].action.parts()[0], goal.mirrored.parts()[0])
        is not none
      and not no_distances.has(new_value(lines[later].action)) {
    last = later
  }

  @judge(last, defaults)
  last
}

fn Plan.judge(edit self, at: Size, defaults: [Size]) {
  if @tasks[at] != :trust { @tasks[at] = :judge(defaults) }
}

fn Setters.ignores(self, default: Line, goal: Goal) -> Bool {
  thing = default.thing else return default.is_ignored()
  @ignored_defaults.has(thing) or @ignored.has(thing) or @ignored.has(key(goal.mirrored.parts()[0]))
}

fn Setters.override_of(self, thing: Text, after: Size) -> Size? {
  at = try @overrides.get(thing)
  if at > after { at } else { none }
}

// Whether a default is a distance on one side, such as margin_left, and the other side has none.
fn Setters.needs_undoing(self, frame: Frame, default: Line, goal: Goal) -> Bool {
  (own, image) = (default.action.parts()[0], goal.mirrored.parts()[0])
  has_side = own.last_name() != image.last_name()
    or (own.owner()?.last_name() is some(name) and frame.naming.has_only_layout_words(name))
  has_side and frame.role_of_target(own) == :distance and not @defaults.has(key(image))
}

// A missing line waits for the last that sets either side, or moves what it's worked out from.
fn Setters.last_bearing_on(self, frame: Frame, default: Line, at: Size, goal: Goal) -> Size {
  var last = at
  for input in inputs(frame, new_value(goal.mirrored)) {
    last = max(last, @movers.get(input) else at)
  }

  for side in [default.action, goal.mirrored].filter_map(action => action.target()).map(key) {
    last = max(last, max(@defaults.get(side) else at, @overrides.get(side) else at))
  }

  last
}
