// Works out how far a value moves when some of its operands move by one.
import ./algebra { key }
import ./operands { is_operand, map_operands }
import ./printing { print }
import ./syntax { Expr, difference, replaced }

// Stands for how far the operands of interest move. Source code can't have such a name.
pub const shift = Expr.variable("#")

// Lists a movement for each way through the value's choices, or none if no operand moves.
pub fn movements(value: Expr, moves: fn(Expr) -> Bool) -> List<Text> {
  ways(value, operand => if moves(operand) { shift } else { none }).map(way => movement(way, shift))
}

pub fn movement(way: Expr, marker: Expr) -> Text {
  key(difference(replaced(way, marker, :number("1")), replaced(way, marker, :number("0"))))
}

// Adds its marker to each operand that has one, and lists the ways to make the choices among those
// that have `shift`.
pub fn ways(value: Expr, marker_of: fn(Expr) -> Expr?) -> List<Expr> {
  // What's inside an operand is left out, or it would be simplified again at each level.
  marked = map_operands(value, as_name, operand => match marker_of(operand) {
    // An arbitrary number stands for each call, or a product of many would double with each.
    some(marker) if operand is :call(_, [_, ..]) => :sum([:number("7919"), marker])
    some(marker) => :sum([as_name(operand), marker])
    none => if operand is :number(_) { operand } else { as_name(operand) }
  })

  if not marked.contains(shift) { return [] }
  var most_choices = 1
  marked.walk(part => { most_choices = max(most_choices, moving_choices(part).size) })
  List.filled_by(most_choices, turn => with_choices_made(marked, turn))
}

fn as_name(expr: Expr) -> Expr { :variable(print(expr)) }

// Lists what a min, a max or a conditional chooses among, apart from what doesn't move.
fn moving_choices(value: Expr) -> List<Expr> {
  choices: List<Expr> = match value.conditional() {
    some((first, _, second)) => [first, second]
    none => if value.is_extreme() { value.parts() } else { [] }
  }

  choices.filter(choice => choice.contains(shift))
}

// Makes max(a.x, b.x, 8) into a.x on one turn, and b.x on the next.
fn with_choices_made(value: Expr, turn: Int) -> Expr {
  if is_operand(value) { return copy value }
  choices = moving_choices(value)
  if choices.is_empty() {
    return value.map_parts(part => with_choices_made(part, turn))
  }

  with_choices_made(choices[turn % choices.size], turn)
}
