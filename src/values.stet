// Follows the value that each thing holds, as a layout's lines run.
//
// A value is an expression in which a name stands for what it held before the first line, and a
// symbol for what some line stored. So it's never much larger than the line that it came from.
import ./algebra { key }
import ./fingerprint { Fingerprint, fingerprint, symbol, symbol_number }
import ./flips { coordinate_owner, distance_between }
import ./frame { Frame }
import ./lines { Line }
import ./syntax { Expr, Form, replaced }
import ./variants { is_variant }

// How many names and strings of a value are kept, to know its translation by.
const max_wording = 100

// What each thing holds at some line of one run, by its key.
pub data RunState {
  things: Map<Text, Expr> = Map(),
  placed_by: Map<Text, Expr> = Map(),  // Each item's coordinate that was set last.
}

// A value that a line stored at `path`, and the one that it took the place of.
pub data Stored { path: Expr, value: Expr, previous: Expr, wording: Expr?, is_sequence: Bool }

// What the symbols stand for. All the runs of a layout share one, so their values can be compared.
pub type Values {
  pub readonly frame: Frame,
  stored: List<Stored> = [],
  fingerprints: List<Fingerprint> = [],
  overridden: Set<Text> = Set(),  // The things that both a default and an override set.
  stretched: Set<Text> = Set(),   // The items that have defaults for two of their coordinates.
  // The coordinate that each item's first default sets. The others start out measured from it.
  anchors: Map<Text, Expr> = Map(),
}

pub fn Values.new(frame: Frame, lines: [Line]) -> Values {
  var values = Values { frame }, defaults = Set<Text>()
  for line in lines {
    (some(thing), some(target)) = (line.thing, line.action.target()) else continue
    if not line.is_default {
      if defaults.has(thing) { _ = values.overridden.add(thing) }
      continue
    }

    _ = defaults.add(thing)
    item = key(coordinate_owner(frame, target) else continue)
    if values.anchors.get_or_insert(item, target).last_name() != target.last_name() {
      _ = values.stretched.add(item)
    }
  }

  values
}

// Returns a new symbol for a value.
pub fn Values.record(edit self, state: RunState, path: Expr, value: Expr) -> Expr {
  is_sequence = value.is_sequence(name => @meaning(name)?.is_sequence == true)
  @stored.push(Stored {
    path,
    value,
    previous: @of(state, path),
    wording: @short_wording(value),
    is_sequence,
  })

  @fingerprints.push(@fingerprint(value))
  symbol(@stored.size - 1)
}

pub fn Values.set(edit self, edit state: RunState, path: Expr, value: Expr) {
  stored = @record(state, path, value)
  state.things[key(path)] = stored
  if coordinate_owner(@frame, path) is some(item) and not @stretched.has(key(item)) {
    state.placed_by[key(item)] = path
  }
}

pub fn Values.meaning(self, value: Expr) -> read Stored? { @stored[try symbol_number(value)] }

// The value of some code, at a line where things stand as in `state`.
pub fn Values.of(self, state: RunState, code: Expr) -> Expr {
  @read(state, code, part => @of(state, part))
}

// The same, where `value_of` gives the values of its parts.
pub fn Values.read(self, state: RunState, code: Expr, value_of: fn(Expr) -> Expr) -> Expr {
  if @held(state, code) is some(value) { return value }
  if code is :form(form) and form.holes is [first, ..] and first.before.starts_with("lambda") {
    return copy code
  }

  // icon.text is known by its spelling, unless an override puts another icon there. Even then,
  // the icon is taken to have the same size.
  owner = code.owner() else code.indexed()
  is_followed = owner is some(known)
    and @overridden.has(key(known))
    and @frame.role_of_target(code) is not (:distance | :vertical)
  with_own_variables_hidden(code).map_parts(part => {
    if part == owner and not is_followed and state.things.has(key(part)) {
      part
    } else {
      value_of(part)
    }
  })
}

// Setting one of an item's coordinates moves the others.
fn Values.held(self, state: RunState, path: Expr) -> Expr? {
  can_be_set =
    path is :variable(_) | :attribute(_, _) | :entry(_, _) | :group(_, _) or path.is_subscript()
  if not can_be_set { return none }
  if coordinate_owner(@frame, path) is some(item)
      and not @stretched.has(key(item))
      and (state.placed_by.get(key(item)) else @anchors.get(key(item))) is some(last)
      and last.last_name() != path.last_name()
      and distance_between(@frame, last, path) is some(distance) {
    return Expr.sum([state.things.get(key(last)) else last, distance])
  }

  state.things.get(key(path))
}

// Writes a comprehension's variables as bare text, so that no other's value is put in their place.
fn with_own_variables_hidden(code: Expr) -> Expr {
  :form(form) = code else return copy code
  var result = copy code
  for hole in form.holes.filter(hole => hole.before.ends_with(" for ")) {
    hole.value.walk(own => if own is :variable(name) {
      text = Expr.form(Form { holes: [], end: name, precedence: :atom, is_unordered: false })
      result = result.map_parts(part => replaced(part, own, text))
    })
  }

  result
}

pub fn Values.fingerprint(self, value: Expr) -> Fingerprint { fingerprint(value, @fingerprints) }

pub fn Values.are_equal(self, left: Expr, right: Expr) -> Bool {
  @fingerprint(left) == @fingerprint(right)
}

pub fn Values.comes_to(self, state: RunState, code: Expr, value: Expr) -> Bool {
  @are_equal(@of(state, code), value)
}

// Whether `actual` is the value that's wanted, or that value in Hebrew.
pub fn Values.agree(self, wanted: Expr, actual: Expr) -> Bool {
  @are_equal(wanted, actual)
    or (@wording(wanted) is some(original)
      and @wording(actual) is some(translation)
      and is_variant(@frame, :other(original), :other(translation)))
}

// If a value has strings, returns it with a fingerprint in place of each part that has none.
pub fn Values.wording(self, value: Expr) -> Expr? {
  if @meaning(value) is some(stored) { return stored.wording }
  if not @has_strings(value) { return none }
  value.map_parts(part => @wording(part) else Expr.variable("{@fingerprint(part)}"))
}

fn Values.has_strings(self, value: Expr) -> Bool {
  if @meaning(value) is some(stored) { return stored.wording is not none }
  value is :string(_, _) or value.parts().any(part => @has_strings(part))
}

// Without a limit, it could double at each line.
fn Values.short_wording(self, value: Expr) -> Expr? {
  wording = try @wording(value)
  var size = 0
  wording.walk(_ => { size += 1 })
  if size <= max_wording { wording } else { none }
}
