// Mirrors the values that are passed to a function, or held by a tuple, a list or a dict.
part of mirror

fn mirror_call(frame: Frame, callee: Expr, values: [Argument], points: [Expr]) -> Expr {
  name = callee.last_name() else ""
  swapped = unnamed(frame, callee)
  if is_setter(name, values) {
    var slot = named_slot(frame, frame.context_of(swapped), name, swapped.owner(), is_moved: true)
    slot.allow_for_points(values[0].value, points)
    return :call(swapped, [Argument { label: none, value: store(frame, slot, values[0].value) }])
  }

  :call(swapped, arguments(frame, name, swapped.owner(), values, points))
}

// If x is the left edge of an item that a loop places, and a call doesn't mention that item, lists
// its values that are x, or some way from it.
fn unnamed_points(frame: Frame, callee: Expr, values: [Argument]) -> List<Expr> {
  x = Expr.variable("x")
  if frame.placements.is_empty() or frame.reading.x_width is none { return [] }
  items = placed_items(frame, frame.width_at(x), none)
  if items.is_empty() { return [] }
  passed = out_of_tuples(values)
  points = passed
    .filter(argument => argument.label is none)
    .map(argument => argument.value)
    .filter(value => {
      exact = unconverted(value)
      operand_roles(frame, exact).filter(role => role is :vertical | :point | :box) == [:box]
        and exact.contains(x)
        and movement_of_whole(exact, operand => frame.role_of_value(operand) == :box) == :along
    })

  others = [callee] + passed.map(argument => argument.value).filter(value => not points.has(value))
  if others.any(other => items.any(item => other.contains(item))) { [] } else { points }
}

fn out_of_tuples(values: [Argument]) -> List<Argument> {
  values.flat_map(argument => if argument.value is :group(:tuple, items) {
    out_of_tuples(items)
  } else {
    [copy argument]
  })
}

// A setter's name says what its value is, as in icon.set_x(8).
fn is_setter(name: Str, values: [Argument]) -> Bool {
  values is [only] and only.is_plain() and name.starts_with("set")
}

// Those among `points` are known to be points, though they have no name.
fn Slot.allow_for_points(edit self, value: Expr, points: [Expr]) {
  if @role == :unknown and points.has(value) { @role = :point }
  if value is :group(_, _) { @points = points }
}

// `context` is what the function or the group is called. This and `passed_items` have no `for`
// loop, since with one `stet prove` stalls, saying that its questions wait for each other.
fn arguments(
  frame: Frame,
  context: Str,
  owner: Expr?,
  values: [Argument],
  points: [Expr] = [],
) -> List<Argument> {
  names = value_names(frame, context, values)

  // An x is that of the width beside it, or else of an item that's passed, or of the owner.
  as_items = passed_items(frame, context, names, values, points)
  items = as_items.filter_map(each => each)
  item = items.first_where(candidate => frame.width_of(candidate) is not none) else owner
  width = passed_width(frame, context, names, values)
  is_moved = context == "move" and items.is_empty()

  implied = implied_names(frame, context, values)
  List.filled_by(values.size, index => {
    from = source_place(frame, implied, index)
    value = values[from].value
    var slot = named_slot(frame, context, names[from], item, is_moved)
    slot.allow_for_points(value, points)
    if width is some(passed) { slot.allow_for_width(passed) }
    Argument {
      label: values[index].label.map(label => mirror_label(frame, slot.role, label)),
      value: store_unless_done(frame, slot, value, as_items[from]),
    }
  })
}

// Mirrors each value that may be an item, such as icon in `draw(icon, x=8)`.
fn passed_items(
  frame: Frame,
  context: Str,
  names: [Text],
  values: [Argument],
  points: [Expr],
) -> List<Expr?> {
  List.filled_by(values.size, index => {
    value = values[index].value
    may_be_item = values[index].label is none
      and value is :variable(_) | :attribute(_, _)
      and not points.has(value)
      and frame.role_of_name(context, names[index]) == :unknown
    if may_be_item { some(alike(frame, value)) } else { none }
  })
}

data PassedWidth { written: Expr, image: Expr }

// Finds a width that's passed beside an x, as in `draw(x=8, width=40)`.
fn passed_width(frame: Frame, context: Str, names: [Text], values: [Argument]) -> PassedWidth? {
  written = values[try find_width(names)].value
  has_x = names.any(name => frame.role_of_name(context, name) == :box)
  if not has_x or not may_be_number(written) or may_be_group(written) { return none }
  PassedWidth { written, image: image(frame, written) }
}

fn Slot.allow_for_width(edit self, passed: PassedWidth) {
  if @role != :box { return }
  @width = passed.image
  @passed_width = passed.written
}

// The place that a mirrored value comes from. That's its own, but where both margin_left and
// margin_right are implied, they trade values.
fn source_place(frame: Frame, implied: [Text], place: Int) -> Int {
  name = implied.get(place) else return place
  implied.find(frame.naming.swap_name(name)) else place
}

fn mirror_label(frame: Frame, role: Role, label: Str) -> Text {
  if role == :vertical { label } else { frame.naming.swap_name(label) }
}

// Mirroring an item again would double the work at each level of f(f(…).view).
fn store_unless_done(frame: Frame, slot: Slot, value: Expr, as_item: Expr?) -> Expr {
  match as_item {
    some(done) if done is :attribute(_, _) and not frame.naming.is_fixed_name(slot.name) => done
    else => store(frame, slot, value)
  }
}

// Each value's label, or else the table's name for it, or else nothing.
pub fn value_names(frame: Frame, context: Str, values: [Argument]) -> List<Text> {
  implied = implied_names(frame, context, values)
  List.filled_by(values.size, index => values[index].label else implied.get(index) else "")
}

// The table's names for the unlabeled values, if it has just as many.
fn implied_names(frame: Frame, context: Str, values: [Argument]) -> List<Text> {
  names = frame.naming.names_of_values(context) else return []
  is_match = values.count(value => value.label is none) == names.size
    and values[..names.size].all(value => value.is_plain())
  if is_match { names } else { [] }
}
