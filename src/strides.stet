// Finds the item that a cursor is about to step over. Right to left, a call may draw it at
// `x - tab.width` before that step, where the other branch has just `x`.
import ./algebra { key }
import ./drift { cursors_moved, reads }
import ./frame { Frame }
import ./placements { placed_items }
import ./source { Loop }
import ./syntax { Action, Expr, Statement, difference, each_term }
import ./widths { is_width }

// A step by a width. Its sign doesn't matter, so that a wrong one is reported by itself.
// `first_line` is that of the loop around it, or else 0.
data Stride { cursor: Expr, width: Expr, place: Int, first_line: Int }

// A branch's strides in order, and each statement's place, since a line may have several.
pub type Strides { all: List<Stride> = [], places: Map<(Int, Action), Int> = Map() }

pub fn Strides.of(block: [Statement], loops: [Loop]) -> Strides {
  var strides = Strides {}
  for place, statement in block.flat_map(outer => outer.with_inner()) {
    strides.places[(statement.line, statement.action)] = place
    (cursor, amount) = statement.action.as_step() else continue
    first_line = loops.last_where(
      each => each.first_line <= statement.line <= each.last_line
    )?.first_line else 0
    each_term(amount, 1, (width, _) => if is_width(width) {
      strides.all.push(Stride { cursor: copy cursor, width, place, first_line })
    })
  }

  strides
}

// If a statement has the left edge of an item that's yet to be stepped over, returns what it should
// be with that in place of each bare cursor. Without that, it would be `mirrored`.
pub fn before_stride(frame: Frame, mirrored: Action, rtl: Statement) -> Action? {
  if frame.strides.all.is_empty() { return none }
  var widths = List<Expr>()
  for part in rtl.action.parts() {
    part.walk(expr => if is_width(expr) { widths.push(expr) })
  }

  if widths.is_empty() { return none }
  place = try frame.strides.places.get((rtl.line, copy rtl.action))
  later = frame.strides.all[frame.strides.all.partition_point(stride => stride.place <= place)..]
  var tried = Set<(Expr, Expr)>()
  stride = try later.first_where(each => {
    each.first_line <= rtl.line
      and widths.has(each.width)
      and tried.add((copy each.cursor, copy each.width))
      and each.is_taken_in(rtl.action)
  })

  (cursor, width) = (stride.cursor, stride.width)
  is_point = frame.role_of_target(cursor) is :point | :box and frame.width_at(cursor) is none
  is_level = not rtl.drifts.any(drift => drift.cursor == cursor and drift.amount is not none)
  if not is_point or not is_level or stride.is_taken_in(mirrored) { return none }

  // A call that mentions none of the items ahead is taken to draw the next.
  ahead = later.filter(each => each.first_line <= rtl.line and each.cursor == cursor)
  is_drawn = stride.is_mentioned_by(mirrored)
    or (stride.place == ahead[0].place and not ahead.any(other => other.is_mentioned_by(mirrored)))
  if not is_drawn { return none }
  cursors_moved(
    frame,
    mirrored,
    cursor,
    :negative(copy width),
    placed_items(frame, copy width, rtl.line),
  )
}

fn Stride.is_mentioned_by(self, action: Action) -> Bool {
  reads(action, @width.owner() else @width)
}

// Whether an action has the cursor less the width anywhere in it.
fn Stride.is_taken_in(self, action: Action) -> Bool {
  wanted = key(difference(@cursor, @width))
  var is_found = false
  for part in action.parts() {
    part.walk(expr => if expr is :sum(_) | :negative(_) and key(expr) == wanted { is_found = true })
  }

  is_found
}
