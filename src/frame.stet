// Works out what each name in a pair of branches measures, and so how it's mirrored.
part containers, measuring

import ./constants { is_corner }
import ./mirror { wraps_position }
import ./naming { Naming }
import ./placements { Placement, placements_in }
import ./printing { print }
import ./source { Loop, Pair, Scope }
import ./strides { Strides }
import ./syntax { Action, Argument, Expr, all_actions }
import ./unjudged { counted }
import ./usage { Mentions, Paths, Usage, folded }
import ./vocabulary { Kind, Vocabulary }
import ./widths {
  is_width, usual_width, width_name, width_names, width_owner, width_words, with_getters,
}
import ./words { is_capitalized, words }

// How many of a pair's widths are tried as that of a bare x. Each costs a pass over the pair.
const max_guesses = 4

pub type Role =
  | vertical
  | distance  // The same in both layouts.
  | offset    // Changes its sign.
  | point     // Measured from the other side of the container.
  | box       // The left edge of an item, which also moves by the item's width, if that's known.
  | unknown

// What the names leave open. A pair is right if it's right under any one reading.
pub data Reading {
  // Whether an x that the branches only read is already mirrored, or is the same for both.
  inputs_move: Bool = true,
  // Whether content_left is a coordinate, and a bare offset is horizontal.
  hints_count: Bool = false,
  // The width of whatever a bare x places.
  x_width: Expr? = none,
  // Whether the variable x is a point between items, even though x_width is known.
  x_is_cursor: Bool = false,
}

// What a function's pairs have in common. Paths are folded, so opposites count as one.
pub data Surroundings {
  paths: Frozen<Paths>,
  assigned: Set<Text> = Set(),
  filled: Set<Text> = Set(),  // The lists that have an element set.
  loops: List<Loop> = [],
  steps_own_x: Bool = false,              // Whether one of those steps self.x.
  holders: Map<HolderKey, Held> = Map(),  // holders.stet fills these in.
}

// What a name that no word explains is set to, which may depend on the reading.
pub type Held = distance | offset | point | points | copy_of(left_edge: Expr)
pub data HolderKey { name: Text, inputs_move: Bool, hints_count: Bool }

pub data Frame {
  naming: Naming,
  surroundings: Frozen<Surroundings>,
  usage: Usage,
  container: Expr,
  has_own_cursor: Bool = false,
  widths: List<Expr> = [],               // Those that x_width could be, the likeliest first.
  neighbors: Set<(Expr, Expr)> = Set(),  // Items, each with a width that it's placed beside.
  placements: List<Placement> = [],
  strides: Strides = Strides.of([], []),
  reading: Reading = Reading {},
}

pub fn Surroundings.of(scope: Scope, naming: Naming) -> Surroundings {
  actions = scope.pairs.flat_map(pair => all_actions(pair.ltr.statements + pair.rtl.statements))
  targets = actions.filter_map(action => action.target())
    + scope.pairs.flat_map(pair => counted_apart(pair, naming))
  Surroundings {
    paths: Frozen.of(Paths.of_names(scope.paths, naming.vocabulary)),
    assigned: Set.of(targets.map(target => folded(naming, target))),
    filled: Set.of(actions.filter_map(filled_list).map(list => folded(naming, list))),
    loops: scope.loops,
    steps_own_x: scope.loops.any(each => each.stepped.has(print(own_x))),
  }
}

// Lists the variables of the loops whose range isn't the same in both branches.
fn counted_apart(pair: Pair, naming: Naming) -> List<Expr> {
  loops = all_actions(pair.ltr.statements).filter(action => not counted(action).is_empty())
  if loops.is_empty() { return [] }
  shared = Set.of(
    all_actions(pair.rtl.statements)
      .filter(action => not counted(action).is_empty())
      .map(action => folded(naming, action.parts()[0]))
  )
  loops.filter(action => not shared.has(folded(naming, action.parts()[0]))).flat_map(counted)
}

fn filled_list(action: Action) -> Expr? {
  if action is :other(call) { return call.appended_to()?.without_indexes() }
  action.target()?.indexed()?.without_indexes()
}

pub fn Frame.of(pair: Pair, take naming: Naming, surroundings: Frozen<Surroundings>) -> Frame {
  actions = all_actions(pair.rtl.statements + pair.ltr.statements)
  mentions = Mentions.of(actions)
  usage = Usage.of(mentions, surroundings.paths, naming.vocabulary)
  (container, has_own_cursor) = choose_container(naming, usage, surroundings)
  container.walk(expr => if expr.last_name() is some(name) { _ = naming.kept.add(name) })
  Frame {
    widths: ranked_widths(mentions, usage, container, naming.vocabulary),
    neighbors: neighbors_in(actions),
    strides: Strides.of(pair.rtl.statements, surroundings.loops),
    naming,
    surroundings,
    usage,
    container,
    has_own_cursor,
  }.with_placements(pair)
}

// These come last, since they're found by the roles of names. No role depends on them.
fn Frame.with_placements(take self, pair: Pair) -> Frame {
  @placements = placements_in(self, pair.ltr.statements) + placements_in(self, pair.rtl.statements)
  self
}

// A frame that has seen no code, so it goes by just the words of each name.
pub fn Frame.without_code(take naming: Naming, reading: Reading) -> Frame {
  paths = Frozen.of(Paths.of_names([], naming.vocabulary))
  Frame {
    usage: Usage.of(Mentions {}, paths, naming.vocabulary),
    naming,
    surroundings: Frozen.of(Surroundings { paths }),
    container: usual_container,
    reading,
  }
}

pub fn Frame.readings(self) -> List<Reading> {
  plain = [true, false].flat_map(inputs_move => {
    [false, true].map(hints_count => Reading { inputs_move, hints_count })
  })

  guesses = @widths.first_items(max_guesses).flat_map(width => {
    [false, true].flat_map(x_is_cursor => {
      plain.map(reading => Reading { ..reading, x_width: width, x_is_cursor })
    })
  })

  plain + guesses
}

pub fn Frame.kinds(self, name: Str) -> List<Kind?> {
  words(name).map(word => @naming.vocabulary.kind(word))
}

// What the table says of the word that a name ends with. Only claims use this, so that they don't
// share a slip with the code below.
pub spec fn ends_with_kind(vocabulary: Vocabulary, name: Str, kind: Kind) -> Bool {
  words(name).last() is some(word) and vocabulary.kind(word) == kind
}

// The role of a value that's stored under a name. The context is the name of its owner, or of the
// function that it's passed to.
pub fn Frame.role_of_name(self, context: Str, name: Str) -> Role {
  // A name that ends with a vertical word is vertical, and one that ends with x never is. Nor is
  // one that has no vertical word.
  claim if ends_with_kind(@naming.vocabulary, name, :vertical) { result == :vertical }
  claim if ends_with_kind(@naming.vocabulary, name, :position) { result != :vertical }
  claim if result == :vertical {
    words(name).any(word => @naming.vocabulary.kind(word) == :vertical)
  }

  kinds = @kinds(name)
  modifiers = kinds + @kinds(context).last_items(1)
  main =
    kinds.filter(kind => kind is not some(:distance | :shift | :point | :filler)).last() else none
  if main == :vertical { return :vertical }
  if main != :position and kinds.has(:vertical) and @has_vertical_axis(name) { return :vertical }

  is_distance = modifiers.has(:distance)
  is_shift = modifiers.has(:shift)
  match main {
    some(:position | :offset | :edge) if is_distance => :distance
    some(:position) if is_shift => :offset
    some(:position) => if modifiers.has(:point) { :point } else { :box }
    some(:offset) => :offset
    some(:edge) if is_shift => :distance
    some(:edge) => if @reading.hints_count or modifiers.has(:filler) { :point } else { :distance }
    _ if kinds.last() == some(some(:distance)) => :distance
    _ if kinds.last() == some(some(:shift)) and @reading.hints_count => :offset
    else => :unknown
  }
}

// Whether a name says that it's along y, as y_label and y_sign do. y_axis_dx and y_axis_margin_left
// go on to say that they aren't.
fn Frame.has_vertical_axis(self, name: Str) -> Bool {
  claim if result {
    words(name).any(word => @naming.vocabulary.kind(word) == :vertical)
  }

  kinds = @kinds(name)
  if kinds.last_items(2).has(:edge) and kinds.last_items(2).has(:distance) { return false }
  axis = words(name).last_where(word => {
    word.size <= 2 and @naming.vocabulary.kind(word) is some(:vertical | :position | :offset)
  })

  axis is some(word) and @naming.vocabulary.kind(word) == :vertical
}

// The role of a path that's assigned to.
pub fn Frame.role_of_target(self, path: Expr) -> Role {
  claim if path.last_name() is some(name) and path != @container {
    if ends_with_kind(@naming.vocabulary, name, :vertical) { result == :vertical }
  }

  claim if result == :vertical {
    path.last_name() is some(name)
      and not ends_with_kind(@naming.vocabulary, name, :position)
      and words(name).any(word => @naming.vocabulary.kind(word) == :vertical)
  }

  if path.is_element() and @holds_points(path) { return :point }
  name = path.last_name() else return :unknown
  if path == @container { return :distance }
  context = @context_of(path)

  // Unlike arrow_left or Align.LEFT, icon.left is surely a coordinate.
  is_items_edge = @is_coordinate(path) and @kinds(name).last() == some(some(:edge))
  is_measure = @kinds(context).last() is some(some(:distance | :shift))
  if is_items_edge and not is_measure { return :point }
  role = @role_of_name(context, name)
  if role != :unknown { return role }
  match @held_in(path) {
    some(:distance) => :distance
    some(:offset) => :offset
    some(:point) => :point
    some(:copy_of(_)) => :box
    some(:points) | none => :unknown
  }
}

// Whether a list's elements are points, as col_x's are. Those of scale_x aren't.
pub fn Frame.holds_points(self, list: Expr) -> Bool {
  named = list.without_indexes()
  name = named.last_name() else return false
  if @held_in(named) == :points { return true }
  @kinds(name).last() == some(some(:position))
    and @role_of_name(@context_of(named), name) is :point | :box
}

pub fn Frame.held_in(self, path: Expr) -> Held? {
  if @surroundings.holders.is_empty() { return none }
  @surroundings.holders.get(@holder_key(folded(@naming, path)))
}

pub fn Frame.holder_key(self, name: Str) -> HolderKey {
  HolderKey { name, inputs_move: @reading.inputs_move, hints_count: @reading.hints_count }
}

// The role of a path that's read. What no branch sets has one value in both layouts, unless it's
// where an object or the pointer is.
pub fn Frame.role_of_value(self, path: Expr) -> Role {
  if wraps_position(self, path) {
    return if @naming.is_fixed(path) { :distance } else { :point }
  }

  role = @role_in_tuple(path) else @role_of_target(path)
  if role == :vertical and is_corner(@naming.vocabulary, path) { return :distance }
  if role is not (:offset | :point | :box) { return role }
  if @naming.is_fixed(path) { return :distance }

  named = path.without_indexes()
  kinds = @kinds(@context_of(named)).last_items(1) + @kinds(named.last_name() else "")
  if kinds.has(:point) or @is_assigned(named) { return role }
  if path.is_element() and @surroundings.filled.has(folded(@naming, named)) { return role }
  if role != :offset and (@reading.inputs_move or @is_coordinate(path)) { role } else { :distance }
}

// Whether a path that's read is a vertical position.
pub fn Frame.is_vertical(self, path: Expr) -> Bool {
  @role_of_target(path) == :vertical and not is_corner(@naming.vocabulary, path)
}

// The role of an element such as b.topright[0], if the table names it as a position.
pub fn Frame.role_in_tuple(self, path: Expr) -> Role? {
  if not path.is_element() { return none }
  [tuple, :number(index)] = path.parts() else return none
  context = try tuple.last_name()
  names = try @naming.names_of_values(context)
  role = @role_of_name(@context_of(tuple), try names.get(try index.to_int()))
  if role is :point | :box { role } else { none }
}

// Whether one of the function's branches sets a path, or its opposite.
pub fn Frame.is_assigned(self, path: Expr) -> Bool {
  @surroundings.assigned.has(folded(@naming, path))
}

// The name of a path's owner, which may say what's measured, as in offset.x. An item's doesn't.
pub fn Frame.context_of(self, path: Expr) -> Text {
  owner = path.owner() else return ""
  if @usage.is_owning_item(owner) { "" } else { owner.last_name() else "" }
}

// Whether this is an object's own x or side, as in icon.x, rect.get_left() or rect.topleft[0].
fn Frame.is_coordinate(self, path: Expr) -> Bool {
  if @role_in_tuple(path) is not none { return path.without_indexes().owner() is not none }
  name = path.last_name() else return false
  path.owner() is not none
    and not @is_own_cursor(path)
    and not is_capitalized(name)
    and not is_capitalized(@context_of(path))
    and @kinds(name).filter(kind => kind != :filler) is [some(:position | :edge)]
}
