// Writes a value as code that's right on the line that it's shown for.
import ./algebra { key }
import ./bulk { is_oversized }
import ./flips { turned }
import ./mirror { opposite }
import ./syntax { Expr, difference, replaced }
import ./values { RunState, Values }

// How many earlier lines may be written out in one expression. Each could double its size.
const max_lines = 32

data Speller {
  values: read Values,
  state: read RunState,
  may_flip: Bool,
  lines_left: Int = max_lines,
}

// Returns none if something that the value needs has been overwritten.
pub fn spelled(values: Values, state: RunState, value: Expr, may_flip: Bool) -> Expr? {
  // The code is worked out again, so it's never shown unless it has the value.
  claim if result is some(code) { values.comes_to(state, code, value) }

  var speller = Speller { values, state, may_flip }
  code = speller.spell(value)
  if values.comes_to(state, code, value) and not is_oversized(values.frame, code) {
    code
  } else {
    none
  }
}

fn Speller.spell(edit self, value: Expr) -> Expr {
  stored = @values.meaning(value) else {
    is_path = value.last_name() is not none or value.is_element()
    if not is_path or @has(value, value) { return value.map_parts(part => @spell(part)) }

    return @undone(value, value) else @holder(value) else value.map_parts(part => @spell(part))
  }

  other = opposite(@values.frame, stored.path)
  var names: List<Expr> = [stored.path, other]
  if @may_flip and turned(@values.frame, other, other) is some(image) { names.push(image) }
  if names.first_where(name => @has(name, value)) is some(name) { return name }
  if not @takes_line() { return stored.path }
  code = @spell(stored.value)
  if @has(code, value) { code } else { @undone(stored.path, value) else code }
}

fn Speller.has(self, code: Expr, value: Expr) -> Bool { @values.comes_to(@state, code, value) }

fn Speller.takes_line(edit self) -> Bool {
  @lines_left -= 1
  @lines_left >= 0
}

// Gets back to a value that a path had, by undoing the steps, flips and scaling since. What's
// joined to a string can't be taken off again.
fn Speller.undone(edit self, path: Expr, value: Expr) -> Expr? {
  var code = copy path, held: Expr = try @state.things.get(key(path))
  while not @values.are_equal(held, value) {
    stored = copy try @values.meaning(held)
    if stored.is_sequence or not @takes_line() { return none }
    rest = replaced(stored.value, stored.previous, :number("0"))
    scale = difference(replaced(stored.value, stored.previous, :number("1")), rest)
    if @values.are_equal(difference(held, rest), stored.previous) {
      code = :sum([code, :negative(@spell(rest))])
    } else if @values.are_equal(difference(rest, held), stored.previous) {
      code = :sum([@spell(rest), :negative(code)])
    } else if @values.are_equal(:quotient(difference(held, rest), scale), stored.previous) {
      code = :quotient(:sum([code, :negative(@spell(rest))]), @spell(scale))
    } else {
      return none
    }

    held = stored.previous
  }

  code
}

// Finds anything that holds a copy of a value.
fn Speller.holder(self, value: Expr) -> Expr? {
  wanted = @values.fingerprint(value)
  for _, held in @state.things {
    if @values.fingerprint(held) == wanted { return @values.meaning(held)?.path }
  }

  none
}
