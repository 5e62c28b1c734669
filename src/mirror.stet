// Mirrors a statement.
//
// In the mirror, what was at x is at `width - x`, so a value is rewritten by putting that in place
// of each position that it reads, and the negative in place of each offset. That gives its *image*:
// the same number, worked out from the other layout. The place where the value is stored then turns
// the number round in the same way. Nothing is simplified here.
part arguments, onward, sideways, through

import ./algebra { is_same, key }
import ./constants { flags_among, is_corner }
import ./frame { Frame, Role, ends_with_kind }
import ./movement {
  are_choices_placed_by, call_placing_whole, is_position, is_unmirrored_position, movement_of_whole,
  movements_by_choice, movements_with_positions,
}
import ./naming { goes_through, is_clear_of }
import ./operands { depends_on, depends_on_operands, is_operand, map_operands, operands }
import ./placements { placed_items }
import ./styles { has_four_values }
import ./syntax {
  Action, Argument, Expr, Form, Hole, Relation, call_of, conditional_of, difference, each_term,
  element, map_values, negated,
}
import ./widths { find_width }
import ./words { is_capitalized, is_word, pieces }
import ./wrappers { map_wrapped, named_list, traded, unconverted, wrapped, wrapper }

// A place where a value is stored. `item` is what it belongs to, already mirrored.
data Slot {
  name: Text,
  role: Role,
  item: Expr?,
  width: Expr?,
  passed_width: Expr? = none,  // As it's written, if it's passed beside the value.
  points: List<Expr> = [],     // If the value is a group, those in it that are known to be points.
}

// Whether a path ends with a vertical word.
pub spec fn ends_vertical(frame: Frame, path: Expr) -> Bool {
  path != frame.container
    and path.last_name() is some(name)
    and ends_with_kind(frame.naming.vocabulary, name, :vertical)
}

pub fn mirror(frame: Frame, action: Action) -> Action {
  // Nothing flips in a statement that sets a fixed item, or in the sum that gives a vertical
  // position.
  claim if action is :assign(target, value) | :step(target, value) {
    if frame.naming.is_fixed(target)
        or (target is not :form(_)
          and frame.role_of_target(target) == :vertical
          and is_plain_value(value)) {
      result == action
    }
  }

  // The same, going by just the table and the words of the name.
  claim if action is :assign(target, value) | :step(target, value) {
    if goes_through(target, frame.naming)
        or (ends_vertical(frame, target) and is_plain_value(value)) {
      result == action
    }
  }

  targets = action.targets()
  if are_still(frame, targets) {
    return match action {
      :assign(target, value) => :assign(target, stored_in_still(frame, targets, value))
      :step(target, amount) => :step(target, stored_in_still(frame, targets, amount))
      else => action.map_parts(form => stored_in_still(frame, targets, form))
    }
  }

  mirror_moving(frame, action)
}

// Mirrors a statement whose targets, if it has any, aren't all fixed or vertical.
fn mirror_moving(frame: Frame, action: Action) -> Action {
  match action {
    :assign(target, value) => {
      swapped = alike(frame, target)
      slot = Slot {
        name: target.last_name() else "",
        role: frame.role_of_target(target),
        item: swapped.owner(),
        width: frame.width_at(swapped),
      }

      if slot.role is :point | :box and is_passed_onward(frame, target, value) {
        return :assign(swapped, mirror_operands(frame, value, operand => alike(frame, operand)))
      }

      if slot.role is :point | :box and stepped_onward(frame, target, value) is some(stepped) {
        return :assign(swapped, stepped)
      }

      if value is :group(_, _) | :product(_, _) | :form(_)
          and frame.holds_points(target)
          and list_of_points(frame, value) is some(list) {
        return :assign(swapped, list)
      }

      :assign(swapped, store(frame, slot, value))
    }
    :step(target, amount) => :step(alike(frame, target), match frame.role_of_target(target) {
      :offset | :point | :box => negated(image(frame, amount))
      :distance => image(frame, amount)
      :vertical | :unknown => unnamed(frame, amount)
    })
    :give(function, value) =>
      :give(function, store(frame, named_slot(frame, "", function, none), value))
    :other(expr) => :other(unnamed(frame, expr))
  }
}

// What the other layout sets in place of a target, as `mirror` would have it.
pub fn opposite(frame: Frame, target: Expr) -> Expr {
  if are_still(frame, target.unpacked()) { copy target } else { alike(frame, target) }
}

fn is_still(frame: Frame, path: Expr) -> Bool {
  // A path that ends with x is never let off, unless it has a name that begins with a fixed item's.
  claim if path.last_name() is some(name) and is_clear_of(path, frame.naming) {
    if ends_with_kind(frame.naming.vocabulary, name, :position) { not result }
  }

  frame.naming.is_fixed(path) or frame.role_of_target(path.without_indexes()) == :vertical
}

pub fn are_still(frame: Frame, targets: [Expr]) -> Bool {
  claim if targets is [only] {
    if frame.naming.is_fixed(only)
        or (only is not :form(_) and frame.role_of_target(only) == :vertical) {
      result
    }
  }

  not targets.is_empty() and targets.all(target => is_still(frame, target))
}

// Mirrors a value whose targets are all fixed or vertical.
fn stored_in_still(frame: Frame, targets: [Expr], value: Expr) -> Expr {
  claim if is_plain_value(value) { result == value }
  claim if targets is [only] and frame.naming.is_fixed(only) { result == value }

  if targets.any(target => frame.naming.is_fixed(target)) {
    value
  } else {
    within_vertical(frame, value)
  }
}

// `is_moved` says that the item is surely what's placed, as in icon.move(x, y) or icon.set_x(x).
fn named_slot(frame: Frame, context: Str, name: Str, item: Expr?, is_moved: Bool = false) -> Slot {
  role = frame.role_of_name(context, name)
  width = if role == :box and item is some(placed) {
    frame.width_of(placed)
      else (if is_moved { frame.guess_for(placed) } else { frame.reading.x_width })
  } else {
    frame.reading.x_width
  }

  Slot { name, role, item, width }
}

// Mirrors a value that's stored in a slot.
fn store(frame: Frame, slot: Slot, value: Expr) -> Expr {
  claim if frame.naming.is_fixed_name(slot.name)
      or (slot.role == :vertical and is_plain_value(value)) {
    result == value
  }

  if frame.naming.is_fixed_name(slot.name) { return value }
  if slot.role == :vertical { return within_vertical(frame, value) }
  if value.conditional() is some((first, condition, second)) {
    return conditional_of(
      store(frame, slot, first),
      unnamed(frame, condition),
      store(frame, slot, second),
    )
  }

  match value {
    :variable("True") if is_flag(frame, slot.name) => return :variable("False")
    :variable("False") if is_flag(frame, slot.name) => return :variable("True")
    :group(brackets, items) =>
      return :group(brackets, arguments(frame, slot.name, slot.item, items, slot.points))
    :form(form) if slot.role == :box and falls_back_on_position(frame, value) =>
      return store_either(frame, form, slot.width)
    else => if not may_be_number(value) { return alike(frame, value) }
  }

  match slot.role {
    :offset => as_number(negated(image(frame, value)))
    :point => as_number(reflect(frame, position_image(frame, value, none), none))
    :box => as_number(reflect(frame, position_image(frame, value, slot.passed_width), slot.width))
    :distance => image(frame, value)
    :vertical | :unknown => unnamed(frame, value)
  }
}

// Mirrors a value that spells out the elements of a list such as col_x.
fn list_of_points(frame: Frame, value: Expr) -> Expr? {
  match value {
    :group(:list, items) => Expr.group(:list, map_values(items, item => as_point(frame, item)))
    :product(list, count) => Expr.product(try list_of_points(frame, list), unnamed(frame, count))
    :form(form) if form.holes is [first, _, ..] and first.before == "[" => {
      rest = form.holes[1..].map(hole => Hole { ..hole, value: unnamed(frame, hole.value) })
      Expr.form(Form {
        ..form,
        holes: [Hole { ..first, value: as_point(frame, first.value) }] + rest,
      })
    }
    else => none
  }
}

fn as_point(frame: Frame, value: Expr) -> Expr {
  argument = Argument { label: none, value: copy value }
  role: Role = if argument.is_plain() { :point } else { :unknown }
  list_of_points(frame, value)
    else store(frame, Slot { name: "", role, item: none, width: none }, value)
}

// The mirror image of `dx = -(a < b)` has to look like a number too, or it wouldn't be turned back.
fn as_number(value: Expr) -> Expr {
  if not may_be_number(value) { return call_of("int", [value]) }
  if value.conditional() is some((first, condition, second)) {
    return conditional_of(as_number(first), condition, as_number(second))
  }

  if value.is_arithmetic() { value.map_parts(as_number) } else { value }
}

fn may_be_number(value: Expr) -> Bool {
  value is not (:variable("True" | "False" | "None")
    | :string(_, _)
    | :compare(_, _, _)
    | :group(_, _))
}

fn may_be_group(value: Expr) -> Bool {
  (first, _, second) = value.conditional() else return value is :group(_, _)
  may_be_group(first) or may_be_group(second)
}

// A flag whose name is swapped, from use_ltr to use_rtl, has been turned round already.
fn is_flag(frame: Frame, name: Str) -> Bool {
  frame.kinds(name).has(:flag) and frame.naming.swap_name(name) == name
}

fn reflect(frame: Frame, position: Expr, width: Expr?) -> Expr {
  size: List<Expr> = if width is some(known) { [:negative(known)] } else { [] }
  :sum([frame.container] + size + [negated(position)])
}

fn image(frame: Frame, value: Expr) -> Expr {
  if are_flags(frame, value) { return unnamed(frame, value) }
  mirror_operands(frame, value, operand => {
    if wraps_movement(frame, operand) { return point_image(frame, operand) }
    swapped = alike(frame, operand)
    match frame.role_of_value(operand) {
      :offset => Expr.negative(swapped)
      :point => reflect(frame, swapped, none)
      :box => reflect(frame, swapped, frame.width_at(swapped))
      :vertical | :distance | :unknown => swapped
    }
  })
}

// Mirrors a value when no name says what it is, going by what it's made of.
fn unnamed(frame: Frame, value: Expr) -> Expr {
  if is_operand(value) { return alike(frame, value) }
  roles = operand_roles(frame, value)
  if roles.has(:vertical) and depends_on_vertical(frame, value) {
    return within_vertical(frame, value)
  }

  moving: List<Role> = if roles.has(:point) or roles.has(:box) { [:point, :box] } else { [:offset] }
  if not roles.any(role => moving.has(role)) or are_flags(frame, value) {
    return mirror_operands(frame, value, operand => alike(frame, operand))
  }

  match movement_of_whole(value, operand => moving.has(frame.role_of_value(operand))) {
    // It's a distance, such as `right - left`.
    :still => image(frame, value)

    // It's some way from a position, such as `x + 5`, and goes the other way from that.
    :along => negated(mirror_operands(frame, value, operand => {
      swapped = alike(frame, operand)
      if frame.role_of_value(operand) is :offset | :point | :box {
        Expr.negative(swapped)
      } else {
        swapped
      }
    }))

    // It's something that can't be told from here, such as `x * zoom`.
    :against | :other => mirror_operands(frame, value, operand => alike(frame, operand))
  }
}

// Whether a value adds up flags, as Qt.AlignLeft + Qt.AlignTop does, and nothing that's measured.
fn are_flags(frame: Frame, value: Expr) -> Bool {
  if is_operand(value) { return false }
  all = operands(value)
  flags = flags_among(frame.naming.vocabulary, all)
  not flags.is_empty()
    and all.all(operand => flags.has(operand) or frame.role_of_value(operand) == :unknown)
}

fn depends_on_vertical(frame: Frame, value: Expr) -> Bool {
  vertical = operands(value).filter(operand => frame.is_vertical(operand))
  not vertical.is_empty() and not are_flags(frame, value) and depends_on_operands(value, vertical)
}

// Returns the other layout's counterpart of an operand, such as icon.right for icon.left.
fn alike(frame: Frame, operand: Expr) -> Expr {
  claim if (operand is not :form(_)
        and frame.role_of_target(operand) == :vertical
        and not is_corner(frame.naming.vocabulary, operand))
      or frame.naming.is_fixed(operand) {
    result == operand
  }

  if frame.naming.is_fixed(operand) or frame.is_vertical(operand.without_indexes()) {
    return operand
  }

  swapped: Expr = match operand {
    :string(text, is_continued) =>
      :string(frame.naming.swap_string(text, is_continued), is_continued)
    :variable(name) => :variable(frame.naming.swap_name(name))
    :attribute(owner, name) => :attribute(unnamed(frame, owner), frame.naming.swap_name(name))
    :entry(owner, name) => :entry(unnamed(frame, owner), frame.naming.swap_name(name))
    // An `or` that sets no position may be just a test.
    _ if wrapper(operand) != :either and wraps_position(frame, operand) => turned_wrapper(
      frame,
      operand,
      value => {
        if is_position(frame, value) { unnamed(frame, value) } else { as_point(frame, value) }
      },
    )
    :call(callee, values) if operand.appended_to() is some(list) and frame.holds_points(list) =>
      :call(alike(frame, callee), map_values(values, value => as_point(frame, value)))
    :call(callee, values) =>
      mirror_call(frame, callee, values, unnamed_points(frame, callee, values))
    :group(brackets, items) => :group(brackets, arguments(frame, "", none, items))
    :compare(left, relation, right) => mirror_comparison(frame, left, relation, right)
    _ if are_still(frame, operand.targets()) => stored_in_still(frame, operand.targets(), operand)
    else => operand.map_parts(part => unnamed(frame, part))
  }

  // What's fixed wouldn't be swapped back, so its opposite keeps its name too.
  if frame.naming.is_fixed_part(swapped) { operand } else { swapped }
}

fn mirror_comparison(frame: Frame, left: Expr, relation: Relation, right: Expr) -> Expr {
  roles = operand_roles(frame, difference(left, right))
  if roles.has(:vertical) and [left, right].any(side => depends_on_vertical(frame, side)) {
    return :compare(within_vertical(frame, left), relation, within_vertical(frame, right))
  }

  if relation is :equal | :unequal and may_not_be_numbers(frame, left, right) {
    return :compare(alike(frame, left), relation, alike(frame, right))
  }

  // These three say the same. The choice only keeps the two sides as the author would write them.
  (a, b) = (image(frame, left), image(frame, right))
  if roles.has(:point) or roles.has(:box) {
    :compare(reflect(frame, a, none), relation.reversed(), reflect(frame, b, none))
  } else if roles.has(:offset) {
    :compare(negated(a), relation.reversed(), negated(b))
  } else {
    :compare(a, relation, b)
  }
}

// Anything may be tested for equality, such as None, or a name that holds a copy of x.
fn may_not_be_numbers(frame: Frame, left: Expr, right: Expr) -> Bool {
  [left, right].all(side => is_operand(side) and side is not :number(_))
    and [left, right].any(side => {
      not may_be_number(side) or (frame.role_of_value(side) == :unknown and frame.is_assigned(side))
    })
}

fn mirror_operands(frame: Frame, expr: Expr, change: fn(Expr) -> Expr) -> Expr {
  map_operands(expr, condition => unnamed(frame, condition), change)
}

pub fn operand_roles(frame: Frame, expr: Expr) -> List<Role> {
  operands(expr).map(operand => frame.role_of_value(operand))
}
