// Works out how a value follows when some of its operands move by one.
//
// That can be asked of the whole value, or of each of its choices. When x moves, `max(x, 8)` as a
// whole is `other`, but by choice it goes `along`, since the 8 is left out. Also, the whole value
// is simplified inside its calls, so only there does `f(a + b)` cancel `f(b + a)`.
import ./algebra { is_same, key }
import ./frame { Frame }
import ./operands { is_operand, map_operands }
import ./printing { print }
import ./syntax { Expr, difference, replaced, stand_in }

pub type Movement =
  | still    // `b.left - a.right`
  | along    // `x + 5`
  | against  // `width - x`
  | other    // `x * zoom`

fn Movement.between(before: Expr, after: Expr) -> Movement {
  if before == after { return :still }
  match key(difference(after, before)) {
    "0" => :still
    "1" => :along
    "-1" => :against
    else => :other
  }
}

pub fn movement_of_whole(value: Expr, moves: fn(Expr) -> Bool) -> Movement {
  moved = map_operands(
    value,
    condition => condition,
    operand => if moves(operand) { Expr.sum([operand, :number("1")]) } else { operand },
  )
  Movement.between(value, moved)
}

// Lists a movement for each way through the value's choices, or none if no operand moves.
pub fn movements_by_choice(value: Expr, moves: fn(Expr) -> Bool) -> List<Movement> {
  ways(value, operand => if moves(operand) { :subject } else { none })
    .map(way => movement_of_way(way, :subject))
}

// The same, when all the positions in it move.
pub fn movements_with_positions(frame: Frame, value: Expr) -> List<Movement> {
  movements_by_choice(value, operand => is_mirrored_position(frame, operand))
}

pub fn is_position(frame: Frame, value: Expr) -> Bool {
  movements_with_positions(frame, value).has(:along)
}

fn is_mirrored_position(frame: Frame, operand: Expr) -> Bool {
  frame.role_of_value(operand) is :point | :box
}

// Whether this is a position that's the same in both layouts, as a fixed item's is.
pub fn is_unmirrored_position(frame: Frame, operand: Expr) -> Bool {
  frame.role_of_target(operand) is :point | :box and frame.role_of_value(operand) == :distance
}

// The operands that are moved together: those that are asked about, or the positions beside them.
// One that's mirrored doesn't cancel one that isn't, since it wouldn't in the mirror.
type Movers = subject | mirrored | unmirrored

// Beside another position, as in `x + f(x)`, a call is a distance, and doesn't place its value.
fn is_beside_position(movement_with: fn(Movers) -> Movement) -> Bool {
  movement_with(:mirrored) != :still or movement_with(:unmirrored) != :still
}

// Whether a value that follows a call in this way is placed by it. `width - f(x)` is, or else it
// would become `f(x)`, which doesn't turn back.
fn Movement.is_placing(self) -> Bool { self is :along | :against }

// Finds the one call that places the whole value. So none places `max(f(x), 8)` or
// `(f(x) + g(x)) / 2`.
pub fn call_placing_whole(frame: Frame, value: Expr, calls: [Expr]) -> Expr? {
  if calls.is_empty() { return none }
  is_distance = is_beside_position(movers => movement_of_whole(value, operand => {
    if movers == :mirrored {
      is_mirrored_position(frame, operand)
    } else {
      is_unmirrored_position(frame, operand)
    }
  }))

  if is_distance { return none }
  call = try only_one_used(calls, value)
  if movement_of_whole(value, operand => is_same(operand, call)).is_placing() { call } else { none }
}

// A call that cancels doesn't count, since the advice leaves it out.
fn only_one_used(calls: [Expr], value: Expr) -> Expr? {
  var found: Expr? = none
  for call in calls {
    if found is some(first) and is_same(call, first) { continue }
    if movement_of_whole(value, operand => is_same(operand, call)) == :still { continue }
    if found is not none { return none }
    found = call
  }

  found
}

// Whether the calls, moved together, place each choice that they move. So they do place both
// `max(f(x), 8)` and `(f(x) + g(x)) / 2`.
pub fn are_choices_placed_by(frame: Frame, value: Expr, calls: [Expr]) -> Bool {
  all = ways(value, operand => {
    if calls.has(operand) { return :subject }
    if is_mirrored_position(frame, operand) { return :mirrored }
    if is_unmirrored_position(frame, operand) { :unmirrored } else { none }
  })

  moved = all.filter(way => movement_of_way(way, :subject) != :still)

  // The first test rules out a product of many calls, which the second would multiply out.
  not moved.is_empty() and moved.all(way => {
    movement_of_way(way, :subject).is_placing()
      and not is_beside_position(movers => movement_of_way(way, movers))
  })
}

// A stand-in for how far some operands have moved.
fn marker(movers: Movers) -> Expr { :variable(print(stand_in) + movers.name) }

fn movement_of_way(way: Expr, movers: Movers) -> Movement {
  amount = marker(movers)
  Movement.between(replaced(way, amount, :number("0")), replaced(way, amount, :number("1")))
}

// Adds its marker to each operand that may move, and lists the ways to make the choices among those
// that are the subject.
fn ways(value: Expr, movers_of: fn(Expr) -> Movers?) -> List<Expr> {
  // What's inside an operand is left out, or it would be simplified again at each level.
  marked = map_operands(value, as_name, operand => match movers_of(operand) {
    // An arbitrary number stands for each call, or a product of many would double with each.
    some(movers) if operand is :call(_, [_, ..]) => :sum([:number("7919"), marker(movers)])
    some(movers) => :sum([as_name(operand), marker(movers)])
    none => if operand is :number(_) { operand } else { as_name(operand) }
  })

  if not marked.contains(marker(:subject)) { return [] }
  var most_choices = 1
  marked.walk(part => { most_choices = max(most_choices, moving_choices(part).size) })
  List.filled_by(most_choices, turn => with_choices_made(marked, turn))
}

fn as_name(expr: Expr) -> Expr { :variable(print(expr)) }

// Lists what a min, a max or a conditional chooses among, apart from what doesn't move.
fn moving_choices(value: Expr) -> List<Expr> {
  choices: List<Expr> = match value.conditional() {
    some((first, _, second)) => [first, second]
    none => if value.is_extreme() { value.parts() } else { [] }
  }

  choices.filter(choice => choice.contains(marker(:subject)))
}

// Makes max(a.x, b.x, 8) into a.x on one turn, and b.x on the next.
fn with_choices_made(value: Expr, turn: Int) -> Expr {
  if is_operand(value) { return copy value }
  choices = moving_choices(value)
  if choices.is_empty() {
    return value.map_parts(part => with_choices_made(part, turn))
  }

  with_choices_made(choices[turn % choices.size], turn)
}
