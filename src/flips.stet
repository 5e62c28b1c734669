// Works out where a position or an offset has to go, from where it is now.
import ./frame { Frame }
import ./lines { Line, new_value }
import ./mirror { opposite }
import ./syntax { Expr, difference }

// Whether an override's line sets a position or an offset by subtracting or negating its old value.
pub fn is_flip(frame: Frame, line: Line) -> Bool {
  not line.is_default
    and line.old_value == :negated
    and line.statement.mark != :fixed
    and line.action.target() is some(target)
    and right_flip(frame, target) is not none
}

// If a line flips something, or takes it from the other side as a swap does, returns that.
pub fn turned_over(frame: Frame, line: Line) -> Expr? {
  target = try line.action.target()
  if is_flip(frame, line) { return target }
  other = opposite(frame, target)
  if not line.is_default and other != target and new_value(line.action).contains(other) {
    other
  } else {
    none
  }
}

// Whether an override's line puts a position or an offset somewhere else, other than by a step.
pub fn is_move(frame: Frame, line: Line) -> Bool {
  not line.is_default
    and line.old_value != :built_on
    and line.action.target() is some(target)
    and turned(frame, target, target) is not none
}

// What the opposite of a position or an offset should be, if the one at `path` has this value.
pub fn turned(frame: Frame, path: Expr, value: Expr) -> Expr? {
  if frame.naming.is_fixed(path) { return none }
  match frame.role_of_target(path) {
    :offset => Expr.negative(value)
    :box if frame.width_at(opposite(frame, path)) is some(width) =>
      Expr.sum([frame.container, :negative(width), :negative(value)])
    :box | :point => difference(frame.container, value)
    :vertical | :distance | :unknown => none
  }
}

// The value that flips a path. One side can only be flipped if it's known how far off the other is.
pub fn right_flip(frame: Frame, path: Expr) -> Expr? {
  image = try turned(frame, path, path)
  if not is_edge(frame, path.last_name() else "") { return image }
  Expr.sum([image, try distance_between(frame, opposite(frame, path), path)])
}

// Whether a name is that of a side, as left and right_edge are.
pub fn is_edge(frame: Frame, name: Str) -> Bool {
  frame.kinds(name).last_where(kind => kind != :filler) == some(some(:edge))
}

// How many halves of an item's width a coordinate is from its left edge.
table halves(name: Str) -> Int? {
  "x" or "left"                   => 0
  "cx" or "centerx" or "center_x" => 1
  "right"                         => 2
  else                            => none
}

// If this is one of an item's coordinates, as icon.x and icon.right are, returns the item.
pub fn coordinate_owner(frame: Frame, path: Expr) -> Expr? {
  (:attribute(item, name) | :entry(item, name)) = path else return none
  _ = try halves(name)
  if frame.role_of_target(path) is :point | :box { item } else { none }
}

// How far it is from one of an item's coordinates to another.
pub fn distance_between(frame: Frame, from: Expr, to: Expr) -> Expr? {
  if (try coordinate_owner(frame, from)) != (try coordinate_owner(frame, to)) { return none }
  width = try frame.width_at(from.with_last_name("x"))
  count = (try halves(try to.last_name())) - (try halves(try from.last_name()))
  size = Expr.quotient(:product(:number("{count.abs()}"), width), :number("2"))
  if count < 0 { Expr.negative(size) } else { size }
}
