// What a statement does with a cursor, and when that spoils its steps.
part of cursors

// A drift only counts the steps beside a statement. So it's wrong if the statement has moved past
// one that has steps inside it, or past a change to the amount of a step in between.
fn Cursor.check_order(self, left: Side, right: Side, matching: Matching) {
  pairs = matching.pairs()
  if pairs.map(pair => pair.1).is_sorted() { return }
  sensitive = pairs.filter(((at, other)) => {
    @is_sensitive(left.statements[at], :ltr) or @is_sensitive(right.statements[other], :rtl)
  })

  for (at, other) in pairs {
    has_steps =
      @has_inner_steps(left.statements[at], :ltr) or @has_inner_steps(right.statements[other], :rtl)
    changed = right.statements[other].with_inner()
      .flat_map(inner => @sets(inner, :rtl))
      .filter(path => @inputs.has(path))
    if not has_steps and changed.is_empty() { continue }
    for (reader, counterpart) in sensitive {
      if (reader < at) == (counterpart < other) { continue }
      between = @image(left.steps[left.taken[min(at, reader)]..left.taken[max(at, reader)]])
      if has_steps or changed.any(path => between.contains(path)) { fail Spoiled {} }
    }
  }
}

// Fails if a statement, without its body, skips or spoils a step that just one branch has taken.
fn Cursor.check_line(self, statement: Statement, direction: Direction, state: CursorState) {
  spec is_unread = @path_in(direction) is :variable(name) and statement.unread_after.has(name)

  // Where the cursors have drifted apart, nothing may return if the cursor can be read afterward,
  // or give it another value.
  claim if state.drift is some(drift) and key(drift) != key(zero) {
    if statement.flow == :jump(:to_caller) and not is_unread { fails }
  }

  claim if state.drift is not none and direction == :rtl and statement.also_sets.has(@path) {
    fails
  }

  // Where they're level, as they were when the block began, nothing spoils the steps.
  claim if state.drift is none and state.at_loop is none and state.at_except is none { succeeds }

  // Nor does a jump after which nothing reads the cursor, unless a stray step comes before it.
  claim if statement.flow is :jump(_) and is_unread and not state.has_stray_step {
    if statement.sets().is_empty() { succeeds }
  }

  if statement.flow is :jump(_) { @check_jumps(statement, direction, state) }
  @check_effects(statement, direction, state)
}

fn Cursor.check_whole(self, statement: Statement, direction: Direction, state: CursorState) {
  @check_jumps(statement, direction, state)
  for inner in statement.with_inner() { @check_effects(inner, direction, state) }
}

fn Cursor.check_jumps(self, statement: Statement, direction: Direction, state: CursorState) {
  jumps = if state.has_stray_step {
    statement.jumps()
  } else {
    statement.jumps(@path_in(direction))
  }

  for jump in jumps { check_jump(jump, state) }
}

// Whether two counterparts read the cursor, and are right for this drift.
fn Cursor.allows_for(self, ltr: Statement, rtl: Statement, state: CursorState) -> Bool {
  rtl.drifts.any(drift => drift.cursor == @path and state.has_drift(drift.amount))
    and fits(@frame, mirror(@frame, ltr.action), rtl.action, rtl.drifts)
}

fn check_jump(jump: Jump, state: CursorState) {
  needed = match jump {
    :to_loop => state.at_loop
    :to_except => state.at_except
    :to_caller => none
  }

  if not state.has_drift(needed) { fail Spoiled {} }
}

fn Cursor.check_effects(self, statement: Statement, direction: Direction, state: CursorState) {
  drift = state.drift else return
  if @hands_over(statement, direction) { fail Spoiled {} }
  for path in @sets(statement, direction) {
    changes_drift = @inputs.has(path) and depends_on(drift, path)
    if changes_drift or @path.contains(path) { fail Spoiled {} }
  }
}

// Where one variable is the amount of another's steps, as gap is of x's, a step of either that
// doesn't mirror its counterpart spoils those of the other.
fn Cursor.check_unmirrored(self, statement: Statement, direction: Direction, state: CursorState) {
  if statement.action.as_step() is none { return }
  sets_amount = @sets(statement, direction).any(path => @inputs.has(path))
  is_amount = not @flips() and state.drift is not none and @uses(statement, direction)
  if sets_amount or is_amount { fail Spoiled {} }
}

// What's fixed is the same in both branches, so it can't make up for a drift. That only matters if
// the cursor should be the same in both too, or if a whole step has moved past it. Nor can a
// function, which reads the cursor whenever it's called.
fn Cursor.check_unshifted(self, rtl: Statement, state: CursorState) {
  if state.drift is none or not @uses(rtl, :rtl) { return }
  is_harmless = if rtl.flow == :definition {
    reads(rtl.action, @path)  // It has a parameter of that name.
  } else {
    @flips() and not @is_only_moved
  }

  if not is_harmless { fail Spoiled {} }
}

fn Cursor.flips(self) -> Bool { @frame.role_of_target(@path) is :offset | :point | :box }

fn Cursor.is_fixed(self, statement: Statement) -> Bool {
  @frame.naming.is_fixed(statement.action.parts()[0])
}

fn Cursor.path_in(self, direction: Direction) -> read Expr {
  if direction == :ltr { @ltr_path } else { @path }
}

fn Cursor.is_step(self, statement: Statement, direction: Direction) -> Bool {
  statement.action.step_of(@path_in(direction)) is not none
}

fn Cursor.has_marked_step(self, block: [Statement], direction: Direction) -> Bool {
  block.any(statement => statement.mark is not none and @is_step(statement, direction))
}

fn Cursor.has_inner_steps(self, statement: Statement, direction: Direction) -> Bool {
  statement.with_inner()[1..].any(inner => @is_step(inner, direction))
}

fn Cursor.is_read_by(self, statement: Statement, direction: Direction) -> Bool {
  statement.mark is none and reads(statement.action, @path_in(direction))
}

// Whether a statement or its body does more with the cursor than step it.
fn Cursor.uses(self, statement: Statement, direction: Direction) -> Bool {
  path = @path_in(direction)
  all_actions([statement]).any(action => reads(action, path) and action.step_of(path) is none)
}

// Whether a statement uses the whole of what the cursor belongs to, as draw(pen) does with pen.x.
fn Cursor.hands_over(self, statement: Statement, direction: Direction) -> Bool {
  owner = @path_in(direction).owner() else return false
  statement.action.parts().any(part => uses_whole(part, owner))
}

fn uses_whole(expr: Expr, owner: Expr) -> Bool {
  match expr {
    _ if expr == owner => true
    :call(:attribute(receiver, _), _) if receiver == owner => not is_width_call(expr)
    :attribute(inner, _) | :entry(inner, _) if inner == owner => false
    else => expr.parts().any(part => uses_whole(part, owner))
  }
}

// Lists what a statement sets, without its body. The cursor's own steps add up in any order.
fn Cursor.sets(self, statement: Statement, direction: Direction) -> List<Expr> {
  var paths = copy statement.also_sets
  if statement.action.target() is some(target) and not @is_step(statement, direction) {
    paths.push(target)
  }

  if direction == :ltr { paths.map(path => @opposite(path)) } else { paths }
}

// Whether the drift makes any difference to a statement.
fn Cursor.is_sensitive(self, statement: Statement, direction: Direction) -> Bool {
  not statement.jumps(@path_in(direction)).is_empty()
    or @uses(statement, direction)
    or statement.with_inner().any(inner => {
      @hands_over(inner, direction)
        or @sets(inner, direction).any(path => @inputs.has(path) or @path.contains(path))
    })
}

fn Cursor.matters(self, statement: Statement, direction: Direction) -> Bool {
  not statement.jumps().is_empty()
    or @is_sensitive(statement, direction)
    or statement.with_inner().any(inner => @is_step(inner, direction))
}
