// Takes a cursor's steps out of two blocks, if they add up to mirror images.
//
// Left to right, a loop places an item and then steps past it. Right to left, it usually steps
// first and places the item there. In between, the two cursors have drifted apart. Each statement
// that reads the cursor is given its drift, so that it can be judged on its own.
part spoilers

import ./algebra { action_key, key }
import ./alignment { align_rest, known_pairs }
import ./drift { at_far_edges, fits, reads, shifted }
import ./frame { Frame }
import ./matching { Matching }
import ./mirror { mirror, opposite }
import ./operands { depends_on }
import ./outline { outline, outline_of }
import ./placements { placed_items }
import ./source { Direction }
import ./syntax { Action, Drift, Expr, Jump, Statement, all_actions, difference, each_term }
import ./variants { with_vertical_items_swapped, with_vertical_target_swapped, wordless_key }
import ./widths { is_width, is_width_call }

// The steps don't add up, or something between them spoils them.
type Spoiled {}

const zero = Expr.number("0")

// The variable that's being followed. Paths and amounts are those of the right-to-left branch.
data Cursor {
  frame: read Frame,
  path: Expr,
  ltr_path: Expr,
  inputs: Set<Expr>,  // Every part of its steps' amounts.
  is_only_moved: Bool,
  // If not, a body that begins with the cursors level is left to be compared by itself.
  enters_all: Bool,
  swaps_items: Bool,  // Whether left_y goes with right_y, as a vertical position may.
}

// How things stand at a line. A drift of none means that the two cursors are level.
data CursorState {
  drift: Expr? = none,
  width: Expr? = none,      // That of the item which the right-to-left cursor has stepped over.
  at_loop: Expr? = none,    // The drift that the enclosing loop began with.
  at_except: Expr? = none,  // The same for a `try`.
  // Whether a block that ends in a jump has steps that don't add up, and that no line allows for.
  has_stray_step: Bool = false,
}

// A block with its steps set apart. `taken` counts those before each statement, and before its end.
data Side {
  statements: List<Statement>,
  steps: List<Expr>,
  taken: List<Int>,
  stepping: Set<Int> = Set(),  // The statements whose bodies count as the step that comes next.
}

// Returns the blocks without the steps of those `suspects` that add up, or none if none do.
// `is_only_moved` says that nothing but their order is wrong with the blocks as they're written.
pub fn without_steps(
  frame: Frame,
  ltr: [Statement],
  rtl: [Statement],
  suspects: Set<Text>,
  is_only_moved: Bool,
) -> (List<Statement>, List<Statement>)? {
  // Nothing but steps is taken out, and nothing else is added, moved or reworded.
  claim if result is some(rest) {
    outline(rest.0) == outline(ltr) and outline(rest.1) == outline(rtl)
  }

  own = steps(frame, ltr.map(statement => statement.action), rtl.map(statement => statement.action))
  if own.is_empty() { return none }
  amounts = steps(frame, all_actions(ltr), all_actions(rtl))

  // A variable that's in another's amounts waits until that one's steps are out of the way.
  inputs = all_parts(own.values().join([]))
  var left = copy ltr, right = copy rtl, has_changed = false
  for path in own.keys().sorted_by(path => inputs.has(path)) {
    is_nested = amounts[path].size > own[path].size
    for cursor in Cursor.attempts(frame, path, all_parts(amounts[path]), is_only_moved) {
      is_suspect = suspects.has(key(path)) or suspects.has(key(cursor.ltr_path))
      if not is_suspect { continue }
      if not is_nested and not (cursor.enters_all and cursor.may_add_up(left, right)) { continue }
      if cursor.follow(copy left, copy right) is some(rest) {
        (left, right, has_changed) = (rest.0, rest.1, true)
        break
      }
    }
  }

  if has_changed { (left, right) } else { none }
}

// Lists the ways to follow a path, the best first.
fn Cursor.attempts(
  frame: Frame,
  path: Expr,
  inputs: Set<Expr>,
  is_only_moved: Bool,
) -> List<Cursor> {
  var cursors = List<Cursor>()
  for enters_all in [true, false] {
    for swaps_items in [false, true] {
      if swaps_items and frame.role_of_target(path) != :vertical { continue }
      var cursor = Cursor {
        frame,
        path,
        ltr_path: path,
        inputs,
        is_only_moved,
        enters_all,
        swaps_items,
      }

      cursor.ltr_path = cursor.opposite(path)
      cursors.push(cursor)
    }
  }

  cursors
}

// A quick test, for blocks that have no steps further in.
fn Cursor.may_add_up(self, ltr: [Statement], rtl: [Statement]) -> Bool {
  left = ltr.filter_map(statement => statement.action.step_of(@ltr_path))
  right = rtl.filter_map(statement => statement.action.step_of(@path))
  is_zero(@gain(left, right)) or @has_marked_step(ltr, :ltr) or @has_marked_step(rtl, :rtl)
}

fn Cursor.follow(
  self,
  take ltr: List<Statement>,
  take rtl: List<Statement>,
) -> (List<Statement>, List<Statement>)? {
  claim if result is some(rest) {
    outline(rest.0) == outline(old ltr) and outline(rest.1) == outline(old rtl)
  }

  // An `else` doesn't run after the block that it's in, so it's compared by itself.
  (ltr_clauses, rtl_clauses) = (take_clauses(edit ltr), take_clauses(edit rtl))
  gain = @follow_block(edit ltr, edit rtl, CursorState {}) catch _ { return none }
  if is_zero(gain else zero) { (ltr + ltr_clauses, rtl + rtl_clauses) } else { none }
}

// Lists the amounts that each variable is stepped by, as the right-to-left branch would have them.
fn steps(frame: Frame, ltr: [Action], rtl: [Action]) -> Map<Expr, List<Expr>> {
  var amounts = Map<Expr, List<Expr>>()
  images = ltr
    .filter_map(action => action.as_step())
    .map(((path, amount)) => mirror(frame, :step(path, amount)))
  for (path, amount) in (rtl + images).filter_map(action => action.as_step()) {
    if path.last_name() is not none { amounts.get_or_insert(path, []).push(amount) }
  }

  amounts
}

fn all_parts(amounts: [Expr]) -> Set<Expr> {
  var parts = Set<Expr>()
  for amount in amounts {
    amount.walk(part => { _ = parts.add(part) })
  }

  parts
}

// What the other branch sets in place of a path. With `swaps_items`, that's right_y for left_y.
fn Cursor.opposite(self, path: Expr) -> Expr {
  other = opposite(@frame, path)
  if @swaps_items { with_vertical_target_swapped(@frame, other) } else { other }
}

fn Cursor.mirrored(self, action: Action) -> Action {
  image = mirror(@frame, action)
  if @swaps_items { with_vertical_items_swapped(@frame, image) } else { image }
}

fn take_clauses(edit block: List<Statement>) -> List<Statement> {
  claim block + result == old block

  block.split_off(block.find_where(statement => statement.flow == :clause) else block.size)
}

fn is_zero(amount: Expr) -> Bool { key(amount) == "0" }

// Just one branch needs to mark a step. Its counterpart is the one that keeps the rest from adding
// up.
fn Cursor.sides(self, ltr: [Statement], rtl: [Statement]) -> (Side, Side) {
  claim outline(result.0.statements) == outline(ltr)
    and outline(result.1.statements) == outline(rtl)

  (left, right) = (Side.of(ltr, @ltr_path), Side.of(rtl, @path))
  var choices = List<(Int?, Int?)>()
  if @has_marked_step(rtl, :rtl) {
    for at in 0..ltr.size { choices.push((at, none)) }
  }

  if @has_marked_step(ltr, :ltr) {
    for at in 0..rtl.size { choices.push((none, at)) }
  }

  if choices.is_empty() or is_zero(@gain(left.steps, right.steps)) { return (left, right) }
  for (ltr_kept, rtl_kept) in choices {
    sides = (Side.of(ltr, @ltr_path, ltr_kept), Side.of(rtl, @path, rtl_kept))
    if is_zero(@gain(sides.0.steps, sides.1.steps)) { return sides }
  }

  (left, right)
}

// A step that's marked stays where it is, and so does the one at `kept`. So does one whose amount
// reads a cursor that has lost its own steps, since nothing says any more what that amount is.
fn Side.of(block: [Statement], path: Expr, kept: Int? = none) -> Side {
  claim outline(result.statements) == outline(block)

  var side = Side { statements: [], steps: [], taken: [] }
  for at, statement in block {
    invariant outline(side.statements) == outline(block[..at])

    if statement.action.step_of(path) is some(amount)
        and at != kept
        and statement.mark is none
        and statement.drifts.is_empty()
        and statement.also_sets.is_empty()
        and statement.body.is_empty() {
      side.steps.push(amount)
    } else {
      side.taken.push(side.steps.size)
      side.statements.push(statement)
    }
  }

  side.taken.push(side.steps.size)
  side
}

fn Side.add_step_in(edit self, at: Int, amount: Expr) {
  @steps.insert(@taken[at], amount)
  for edit count in @taken[at + 1..] { count += 1 }
  _ = @stepping.add(at)
}

// Returns what the blocks add to the drift, or none if they always jump.
fn Cursor.follow_block(
  self,
  edit ltr: List<Statement>,
  edit rtl: List<Statement>,
  start: CursorState,
) -> Expr? {
  claim if succeeds {
    outline(ltr) == outline(old ltr) and outline(rtl) == outline(old rtl)
  }

  var (left, right) = @sides(ltr, rtl)
  matching = @align(left, right, start)
  @check_order(left, right, matching)
  var has_jumped = false
  for (at, other) in matching.pairs() {
    if not @matters(left.statements[at], :ltr) and not @matters(right.statements[other], :rtl) {
      continue
    }

    var state = @state(start, left.steps[..left.taken[at]], right.steps[..right.taken[other]])
    if right.statements[other].always_jumps() and not state.has_drift(start.drift) {
      is_allowed_for = matching.pairs()
        .any(pair => @allows_for(left.statements[pair.0], right.statements[pair.1], state))
      if not is_allowed_for { state.has_stray_step = true }
    }

    match @follow_pair(edit left.statements[at], edit right.statements[other], state, at) {
      none => has_jumped = true
      some(gain) if is_zero(gain) => {}
      _ if right.statements[other].flow == :clause and right.statements.size > 1 => fail Spoiled {}
      some(gain) => right.add_step_in(other, gain)
    }
  }

  @follow_singles(edit left, edit right, matching, start)
  gain = @gain(left.steps, right.steps)
  ltr = take left.statements
  rtl = take right.statements
  if has_jumped { none } else { gain }
}

// A statement that has no counterpart would have it right after that of the statement before it, or
// else wherever the steps that follow there bring the cursors level.
fn Cursor.follow_singles(
  self,
  edit left: Side,
  edit right: Side,
  matching: Matching,
  start: CursorState,
) {
  claim outline(left.statements) == outline(old left.statements)
  claim outline(right.statements) == outline(old right.statements)

  ltr_gaps = gaps(matching.of_left, matching.of_right, right)
    .filter(gap => @matters(left.statements[gap.0], :ltr))
  rtl_gaps = gaps(matching.of_right, matching.of_left, left)
    .filter(gap => @matters(right.statements[gap.0], :rtl))
  if ltr_gaps.is_empty() and rtl_gaps.is_empty() { return }
  ltr_totals = List.filled_by(left.steps.size + 1, taken => key(@image(left.steps[..taken])))
  rtl_totals = List.filled_by(right.steps.size + 1, taken => key(start.after(right.steps[..taken])))
  for (at, first, last) in ltr_gaps {
    taken = first + (rtl_totals[first..last + 1].find(ltr_totals[left.taken[at]]) else 0)
    state = @state(start, left.steps[..left.taken[at]], right.steps[..taken])
    @follow_single(edit left.statements[at], :ltr, state)
  }

  for (at, first, last) in rtl_gaps {
    taken = first + (ltr_totals[first..last + 1].find(rtl_totals[right.taken[at]]) else 0)
    state = @state(start, left.steps[..taken], right.steps[..right.taken[at]])
    @follow_single(edit right.statements[at], :rtl, state)
  }
}

// Lists the statements that have no counterpart. Each comes with how many steps the other side has
// taken after the counterpart of the statement before it, and before its next matched statement.
fn gaps(partners: [Size?], others: [Size?], other: Side) -> List<(Int, Int, Int)> {
  var found = List<(Int, Int, Int)>(), first = 0, next = 0
  for at, partner in partners {
    if partner is some(place) {
      first = other.taken[place] + (if other.stepping.has(place) { 1 } else { 0 })
      next = place + 1
      continue
    }

    while next < others.size and others[next] is none { next += 1 }
    found.push((at, first, other.taken[next]))
  }

  found
}

// What left-to-right steps come to in the right-to-left branch.
fn Cursor.image(self, steps: [Expr]) -> Expr { @mirrored(:step(@ltr_path, :sum(steps))).parts()[1] }

fn Cursor.gain(self, ltr_steps: [Expr], rtl_steps: [Expr]) -> Expr {
  difference(:sum(rtl_steps), @image(ltr_steps))
}

fn CursorState.has_drift(self, amount: Expr?) -> Bool {
  key(@drift else zero) == key(amount else zero)
}

// What the drift would be if only the right-to-left branch took some steps.
fn CursorState.after(self, steps: [Expr]) -> Expr { :sum([@drift else zero] + steps) }

fn Cursor.state(self, start: CursorState, ltr_steps: [Expr], rtl_steps: [Expr]) -> CursorState {
  drift = cancelled(difference(start.after(rtl_steps), @image(ltr_steps)))
  width = last_width(rtl_steps) else start.width
  is_current = width is some(known)
    and (drift.contains(known)
      or rtl_steps.last() is some(last) and cancelled(last) == :sum([:negative(known)]))
  CursorState {
    ..start,
    drift: if is_zero(drift) { none } else { drift },
    width: if is_current { width } else { none },
  }
}

// Leaves out the terms that are both added and subtracted, which most of a long row's are.
fn cancelled(sum: Expr) -> Expr {
  var counts = Map<Expr, Int>()
  each_term(sum, 1, (term, sign) => { counts.get_or_insert(term, 0) += sign })
  :sum(
    counts
      .map(
        (term, count) => List.filled(
          count.abs(),
          if count < 0 { Expr.negative(term) } else { term },
        )
      )
      .join([])
  )
}

// Finds the last width that some steps subtract.
fn last_width(steps: [Expr]) -> Expr? {
  var found: Expr? = none
  for step in reverse steps {
    each_term(step, 1, (term, sign) => if sign < 0 and is_width(term) { found = term })
    if found is not none { break }
  }

  found
}

// Statements that read the cursor are matched first, by what they'd be if no step had been taken.
fn Cursor.align(self, left: Side, right: Side, start: CursorState) -> Matching {
  mirrored = left.statements.map(statement => mirror(@frame, statement.action))
  expected = List.filled_by(mirrored.size, at => {
    if not @is_read_by(left.statements[at], :ltr) { return none }
    some(shifted(mirrored[at], @path, @image(left.steps[..left.taken[at]])))
  })

  keys = expected.map(action => action.map(action_key))
  wanted = Set.of(keys)
  (actual, actual_keys) = [false, true]
      .map(is_far => {
        actions =
          List.filled_by(right.statements.size, at => @before_steps(right, at, start, is_far))
        (actions, actions.map(action => action.map(action_key)))
      })
      .min_by(choice => choice.1.count(text => not wanted.has(text)))
    else panic("there are two")

  var matching = known_pairs(left.statements, right.statements)
  matching.join_by(at => keys[at], at => actual_keys[at])
  matching.join_by(
    at => expected[at].map(action => wordless_key(@frame, action)),
    at => actual[at].map(action => wordless_key(@frame, action)),
  )
  align_rest(@frame, edit matching, left.statements, mirrored, right.statements)
  matching
}

fn Cursor.before_steps(self, right: Side, at: Int, start: CursorState, is_far: Bool) -> Action? {
  var action = copy right.statements[at].action
  if not @is_read_by(right.statements[at], :rtl) { return none }
  steps = right.steps[..right.taken[at]]
  if is_far {
    width = last_width(steps) else start.width
    placed = placed_items(@frame, width, right.statements[at].line)
    action = at_far_edges(@frame, action, [Drift { cursor: @path, amount: none, width, placed }])
  }

  shifted(action, @path, start.after(steps))
}

// Returns what a pair of statements adds to the drift, or none if they always jump.
fn Cursor.follow_pair(
  self,
  edit ltr: Statement,
  edit rtl: Statement,
  state: CursorState,
  number: Int,
) -> Expr? {
  claim if succeeds {
    outline_of(ltr) == outline_of(old ltr) and outline_of(rtl) == outline_of(old rtl)
  }

  marks = [ltr.mark, rtl.mark]
  if marks.any(mark => mark is not none) or @is_fixed(rtl) or rtl.flow == :definition {
    @check_whole(ltr, :ltr, state)
    @check_whole(rtl, :rtl, state)
    if not marks.has(:ignore) { @check_unshifted(rtl, state) }
    return zero
  }

  if reads(ltr.action, @ltr_path) or reads(rtl.action, @path) {
    name = "{key(@path)} {number}"
    (ltr.pair, rtl.pair) = (name, name)
    rtl.drifts.push(@drift(state, rtl.line))
  }

  mirrored = mirror(@frame, ltr.action)
  is_right = fits(@frame, mirrored, rtl.action, rtl.drifts)

  // Setting the cursor spoils nothing if the new value allows for the drift.
  keeps_drift = is_right and rtl.action.target() == @path and rtl.also_sets.is_empty()
  if not keeps_drift {
    @check_line(ltr, :ltr, state)
    @check_line(rtl, :rtl, state)
  }

  if not is_right {
    // Such as f(x), where it's plainer to say that it comes in another order, unless x is just
    // at the wrong edge of an item.
    is_copy = ltr.action == rtl.action
      and fits(@frame, mirrored, rtl.action, [])
      and not fits(@frame, mirrored, rtl.action, rtl.drifts.map(drift => Drift {
        ..drift,
        placed: [],
      }))

    if is_copy and @is_only_moved and state.drift is not none { fail Spoiled {} }
    @check_unmirrored(ltr, :ltr, state)
    @check_unmirrored(rtl, :rtl, state)
  }

  if rtl.flow is :jump(_) { return none }
  if @enters(state) { return @follow_bodies(edit ltr, edit rtl, state) }
  @check_whole(ltr, :ltr, state)
  @check_whole(rtl, :rtl, state)
  zero
}

fn Cursor.enters(self, state: CursorState) -> Bool { @enters_all or state.drift is not none }

// Every way through the statements has to add the same to the drift.
fn Cursor.follow_bodies(
  self,
  edit ltr: Statement,
  edit rtl: Statement,
  state: CursorState,
) -> Expr? {
  claim if succeeds {
    outline_of(ltr) == outline_of(old ltr) and outline_of(rtl) == outline_of(old rtl)
  }

  var (ltr_clauses, rtl_clauses) = (take_clauses(edit ltr.body), take_clauses(edit rtl.body))
  inside = match rtl.flow {
    :catches(:to_loop) => CursorState { ..state, at_loop: state.drift }
    :catches(:to_except) => CursorState { ..state, at_except: state.drift }
    else => state
  }

  main = @follow_block(edit ltr.body, edit rtl.body, inside)
  otherwise = @follow_block(edit ltr_clauses, edit rtl_clauses, state)
  ways: List<Expr?> = match rtl.flow {
    :straight | :clause if rtl_clauses.is_empty() => [main]
    :choice => [main, otherwise]
    else => [main, otherwise, zero]
  }

  ltr.body.append(ltr_clauses)
  rtl.body.append(rtl_clauses)
  gains = ways.filter_map(gain => gain)
  if Set.of(gains.map(key)).size > 1 { fail Spoiled {} }
  gains.first()
}

fn Cursor.follow_single(self, edit statement: Statement, direction: Direction, state: CursorState) {
  claim outline_of(statement) == outline_of(old statement)

  @check_whole(statement, direction, state)
  if statement.mark is not none { return }
  @check_unmirrored(statement, direction, state)
  has_steps = statement.with_inner().any(inner => @is_step(inner, direction) and inner.mark is none)
  if has_steps and (@enters(state) or statement.body.is_empty()) { fail Spoiled {} }

  if @is_read_by(statement, direction) and not @is_fixed(statement) {
    statement.drifts.push(@drift(state, statement.line))
  }
}

fn Cursor.drift(self, state: CursorState, line: Int) -> Drift {
  // What's expected is written with the left-to-right name, so a drift couldn't be put into it.
  if @swaps_items and @path != @ltr_path and state.drift is not none { fail Spoiled {} }
  placed = placed_items(@frame, state.width, line)
  Drift { cursor: @path, amount: state.drift, width: state.width, placed }
}
