// Runs a layout in its overrides' direction, and reports the values that it's wrongly left with.
//
// Each mistake is mended as it's found. So what's rightly placed by a wrong value comes out right,
// and each expected line is right once the others have been written in.
import ./advice { flip_ending, mending_line }
import ./calls { Calls, comparable, match_calls }
import ./compare { Finding, Missing, code, problems, shown, wrong_line }
import ./flips { distance_between, is_flip, right_flip }
import ./frame { Frame }
import ./goals { Goal, Goals, goals_of }
import ./lines { Line, at_once, new_value, with_inner }
import ./mirror { are_still }
import ./plan { Owed, Plan, Task, inputs, moved_with, no_distances, plan }
import ./printing { print }
import ./script { Script }
import ./syntax { Action, Expr, replaced, stand_in }
import ./values { RunState, Values }
import ./variants { is_variant }

data Trial {
  script: read Script,
  goals: read Goals,
  values: Values,
  // Whether a value is mended before the first line that's placed by it. If not, only the values
  // that the layout ends with are.
  mends_early: Bool,
  state: RunState = RunState {},
  left: Map<Size, Expr> = Map(),           // The value that each default has come to.
  waiting: Map<Text, List<Owed>> = Map(),  // By what their mirror images move.
  settled: Set<Owed> = Set(),
  findings: List<Finding> = [],
}

// Returns none if the layout makes no pair, as the frame reads it.
pub fn try_layout(frame: Frame, script: Script) -> List<Finding>? {
  var values = Values(frame, script.lines)
  var goals = goals_of(frame, script, edit values)
  calls = match_calls(edit values, script.lines, goals.of_default)
  for at, default in calls.replaced {
    if script.lines[at].statement.mark != :fixed { continue }
    goals.of_default[default] =
      Goal.fixed(script.lines[default], goals.of_default[default].original)
  }

  steps = plan(frame, script.lines, goals.of_default, calls, script.helpers)
  if not steps.replaces and not with_inner(script.lines).any(line => is_flip(frame, line)) {
    return none
  }

  var early = Trial { script, goals, values, mends_early: true }
  early.run(script.lines, steps)
  if problems(early.findings) == 0 or (steps.owed.is_empty() and steps.interim.is_empty()) {
    return early.findings
  }

  var late = Trial { script, goals, values, mends_early: false }
  late.run(script.lines, steps)
  if problems(late.findings) < problems(early.findings) { late.findings } else { early.findings }
}

fn Trial.run(edit self, lines: [Line], steps: Plan) {
  for owed in steps.owed {
    if owed.debt == :undoing { continue }
    target = @goals.of_default[owed.default].mirrored.target() else continue
    @waiting.get_or_insert(moved_with(@values.frame, target), []).push(owed)
  }

  var old_values = Map<Size, Expr>()
  for group in at_once(lines) {
    for at in group {
      if @mends_early and not lines[at].is_default { @mend_inputs(lines[at], at, @task(steps, at)) }
      if steps.noted.has(at) and not lines[at].is_ignored() {
        @findings.push(:one_sided(lines[at].statement.line))
      }

      if not lines[at].statement.body.is_empty() { @run_block(lines[at].inner()) }
      old_values[at] = @values.of(@state, lines[at].action.target() else continue)
      if steps.flips.get(at) is some(flip) and not flip.is_ignored {
        @judge_flip(lines[at], old_values[flip.first])
      }
    }

    for (target, value) in group.filter_map(at => @effect(lines[at], at, @task(steps, at))) {
      @values.set(edit @state, target, value)
    }

    for at in group {
      flip = steps.flips.get(at) else continue
      if steps.tasks[at] == :follow { @mend_flip(lines[at], old_values[flip.first]) }
    }

    last = group[group.size - 1]
    if last + 1 == lines.size or (@mends_early and lines[last + 1].if_line != lines[last].if_line) {
      for owed in steps.owed {
        if owed.after <= last and owed.debt != :waived and @settled.add(owed) { @mend(owed, last) }
      }
    }
  }
}

fn Trial.task(self, steps: Plan, at: Size) -> Task {
  if @mends_early and steps.tasks[at] == :follow and steps.interim.get(at) is some(default) {
    return :judge([default])
  }

  steps.tasks[at]
}

// A block may run any number of times, so there's no telling what it leaves.
fn Trial.run_block(edit self, lines: [Line]) {
  @run(lines, plan(@values.frame, lines, Map(), Calls {}, Set()))
  for line in lines { _ = @state.things.swap_remove(line.thing else continue) }
}

// The right flip of a line's target, and the value that it would give from this old one.
fn Trial.flip_from(self, line: Line, old_value: Expr) -> (Action, Expr) {
  target = line.action.parts()[0]
  flip = right_flip(@values.frame, target) else panic("what's flipped has a flip")
  wanted = replaced(@values.of(@state, replaced(flip, target, stand_in)), stand_in, old_value)
  (:assign(target, flip), wanted)
}

fn Trial.judge_flip(edit self, line: Line, old_value: Expr) {
  (flip, wanted) = @flip_from(line, old_value)
  if @values.comes_to(@state, new_value(line.action), wanted) { return }
  is_whole = @values.comes_to(@state, new_value(flip), wanted)
  ending = if is_whole { none } else { flip_ending(@values, @state, flip.parts()[0], wanted) }
  @report_flip(line, ending else flip)
}

fn Trial.mend_flip(edit self, line: Line, old_value: Expr) {
  (flip, wanted) = @flip_from(line, old_value)
  @values.set(edit @state, flip.parts()[0], wanted)
}

fn Trial.report_flip(edit self, line: Line, expected: Action) {
  @findings.push(:wrong_flip(code(line.statement), shown(expected, line.statement.action, [])))
}

// Returns what a line sets once it's mended, and the value.
fn Trial.effect(edit self, line: Line, at: Size, task: Task) -> (Expr, Expr)? {
  value = @values.of(@state, new_value(line.action))
  if line.is_default {
    @left[at] = value

    // What's fixed is never forgotten, whatever it's worked out from.
    if line.is_chosen or (line.is_fixed(@values.frame.naming) and line.old_value == :dropped) {
      return @mended(at)
    }
  }

  match task {
    :follow => (try line.action.target(), value)
    :drop => none
    :trust => (try line.action.target(), try @goals.held.get(at))
    :judge(defaults) => {
      if not defaults.any(default => @is_right(line, value, default)) { @report(line, defaults[0]) }
      @mended(defaults[0])
    }
  }
}

fn Trial.mended(self, default: Size) -> (Expr, Expr)? {
  (try @goals.of_default[default].mirrored.target(), @goals.held[default])
}

// Whether a line leaves a default's mirror image by setting its own target to this value.
fn Trial.is_right(self, line: Line, stored: Expr, default: Size) -> Bool {
  goal = @goals.of_default[default]
  var value = copy stored
  if (line.action.target(), goal.mirrored.target()) is (some(own), some(image))
      and not @values.are_equal(own, image)
      and not are_still(@values.frame, [own]) {
    distance = distance_between(@values.frame, own, image) else return false
    value = :sum([value, @values.of(@state, distance)])
  }

  (wanted, actual) = if line.thing is none {
    comparable(@values, goal, value)
  } else {
    (copy goal.wanted, value)
  }

  match @script.direction {
    :rtl => @values.agree(wanted, actual)
    :ltr => @values.agree(actual, wanted)
  }
}

fn Trial.report(edit self, line: Line, default: Size) {
  if is_flip(@values.frame, line) {
    (flip, value) = @flip_from(line, @values.of(@state, line.action.parts()[0]))
    if @is_right(line, value, default) { return @report_flip(line, flip) }
  }

  original = @script.lines[default].statement
  advice = @advice(default)

  // Keys allow for a few spellings that fingerprints don't.
  if advice is some(action) and is_variant(@values.frame, action, line.action) { return }
  @findings.push(wrong_line(original, line.statement, @script.direction, @worded(advice, default)))
}

fn Trial.advice(self, default: Size) -> Action? {
  mending_line(@values, @state, @script.lines[default], @goals.of_default[default])
}

fn Trial.worded(self, advice: Action?, default: Size) -> Text {
  original = @script.lines[default].statement
  if advice is some(action) { return shown(action, original.action, []) }
  mirrored = shown(@goals.of_default[default].mirrored, original.action, [])
  "{mirrored}  # with the values that it reads at line {original.line}, mirrored"
}

// Writes in the missing lines that this one should be placed by, unless it's right without them.
fn Trial.mend_inputs(edit self, line: Line, at: Size, task: Task) {
  if @waiting.is_empty() { return }
  written = new_value(line.action)
  match task {
    :follow => @mend_before(written, at, is_written: true)
    :drop | :trust => {}
    :judge(defaults) => if not @is_right(line, @values.of(@state, written), defaults[0]) {
      @mend_before(written, at, is_written: true)
      if is_flip(@values.frame, line) { return }
      @mend_before(new_value(@goals.of_default[defaults[0]].mirrored), at)
    }
  }
}

// A line may be placed by something that's ignored, but the advice never is.
fn Trial.mend_before(edit self, reader: Expr, at: Size, is_written: Bool = false) {
  for input in inputs(@values.frame, reader) {
    for owed in copy (@waiting.get(input) else continue) {
      if owed.after >= at or (owed.debt == :waived and not is_written) or not @settled.add(owed) {
        continue
      }

      @mend_before(new_value(@goals.of_default[owed.default].mirrored), at)
      @mend(owed, at)
    }
  }
}

fn Trial.mend(edit self, owed: Owed, at: Size) {
  match owed.debt {
    :counterpart => @write_in(owed.default, at)
    :undoing => @undo(owed.default, at)
    :waived => @put_right(owed.default)
  }
}

// Reports a distance that still has its default at this line, and takes it away.
fn Trial.undo(edit self, default: Size, at: Size) {
  (target, value) = (@script.lines[default].action.parts()[0], @left[default])
  if not @values.comes_to(@state, target, value) { return }
  if no_distances.any(nothing => @values.are_equal(value, nothing)) { return }
  @findings.push(:not_undone(@script.direction, @missing(default, at, "{print(target)} = 0")))
  @values.set(edit @state, target, :number("0"))
}

fn Trial.missing(self, default: Size, at: Size, expected: Str) -> Missing {
  Missing {
    found: code(@script.lines[default].statement),
    branch_line: @script.lines[at].if_line,
    expected,
  }
}

// Reports a default that isn't at its mirror image by this line, and puts it there.
fn Trial.write_in(edit self, default: Size, at: Size) {
  goal = @goals.of_default[default]
  value = goal.mirrored.target().map(target => @values.of(@state, target)) else @left[default]
  if @values.are_equal(value, goal.wanted) { return }
  missing = @missing(default, at, @worded(@advice(default), default))
  @findings.push(match @script.direction {
    :rtl => :missing_from_rtl(missing)
    :ltr => :missing_from_ltr(missing)
  })

  @put_right(default)
}

fn Trial.put_right(edit self, default: Size) {
  if @mended(default) is some((target, held)) { @values.set(edit @state, target, held) }
}
