// Finds the default that each of an override's calls replaces.
import ./algebra { key }
import ./goals { Goal }
import ./lines { Line, at_once, new_value }
import ./syntax { Argument, Expr }
import ./values { RunState, Values }
import ./variants { wordless_key }

// A call's place, and for each round of matching, the keys that it goes by.
data Call { at: Size, keys: List<List<Text>> }

pub data Calls {
  // The place of each call that replaces a default, and the default's.
  replaced: Map<Size, Size> = Map(),
  forgotten: Set<Size> = Set(),  // The defaults that may need one, and have none.
}

pub fn match_calls(edit values: Values, lines: [Line], goals: Map<Size, Goal>) -> Calls {
  replaced = replaced_calls(edit values, lines, goals)
  taken = Set.of(replaced.values())
  rest = goals.keys().filter(at => lines[at].action is :other(:call(_, _)) and not taken.has(at))

  // Two defaults may mirror each other, as set_left(4) and set_right(4) do.
  sided = rest.filter(
    at => function(new_value(lines[at].action)) != function(new_value(goals[at].mirrored))
  )
  made = Set.of(sided.map(at => values.fingerprint(goals[at].original)))
  Calls {
    replaced,
    forgotten: Set.of(rest.filter(at => not made.has(values.fingerprint(goals[at].wanted)))),
  }
}

fn replaced_calls(edit values: Values, lines: [Line], goals: Map<Size, Goal>) -> Map<Size, Size> {
  var replaced = Map<Size, Size>(), taken = Set<Size>()
  made = calls_made(edit values, lines)
  if made.is_empty() { return replaced }
  places =
    goals.keys().filter(at => goals[at].needs_mirroring and lines[at].action is :other(:call(_, _)))
  labels = Set.of(places.flat_map(at => turning_labels(values, goals[at])))
  defaults = places.map(at => {
    mirrored = new_value(goals[at].mirrored)
    functions: List<Text> = [function(mirrored), function(new_value(lines[at].action))]
    Call { at, keys: likenesses(values, mirrored, goals[at].wanted, labels) + [functions] }
  })

  calls = made.map((at, value) => {
    code = new_value(lines[at].action)
    Call { at, keys: likenesses(values, code, value, labels) + [[function(code)]] }
  })

  // Each round settles for less of a likeness than the one before, and gives the last to the last.
  for round in 0..calls[0].keys.size {
    var waiting = Map<Text, List<Size>>()
    for default in defaults {
      for text in default.keys[round] { waiting.get_or_insert(text, []).push(default.at) }
    }

    for call in reverse calls {
      edit stack = waiting.get(call.keys[round][0]) else continue
      while not replaced.has(call.at) and stack.pop() is some(default) {
        if default < call.at and taken.add(default) { replaced[call.at] = default }
      }
    }
  }

  // One that's left over replaces the last default again, if it seems to set the same thing.
  last = Map.of(places, at => (function(new_value(goals[at].mirrored)), at))
  for at, value in made {
    default = last.get(function(new_value(lines[at].action))) else continue
    if not replaced.has(at) and default < at and sets_the_same(values, goals[default], value) {
      replaced[at] = default
    }
  }

  replaced
}

// The values of the overrides' calls, with nothing mended.
fn calls_made(edit values: Values, lines: [Line]) -> Map<Size, Expr> {
  var made = Map<Size, Expr>(), state = RunState {}
  for group in at_once(lines) {
    for (at, value) in group.map(at => (at, values.of(state, new_value(lines[at].action)))) {
      if lines[at].action.target() is some(target) { values.set(edit state, target, value) }
      if not lines[at].is_default and lines[at].action is :other(:call(_, _)) { made[at] = value }
    }
  }

  made
}

fn function(call: Expr) -> Text { key(call.parts()[0]) }

fn arguments(call: Expr) -> List<Argument> {
  if call is :call(_, given) { given } else { [] }
}

fn with_only(call: Expr, keeps: fn(Str) -> Bool) -> Expr {
  :call(callee, given) = call else return copy call
  :call(callee, given.filter(argument => argument.label is not some(label) or keeps(label)))
}

// All but the first leave out the named values that aren't among `labels`. The last is for Hebrew
// text.
fn likenesses(values: Values, code: Expr, value: Expr, labels: Set<Text>) -> List<List<Text>> {
  short = with_only(value, label => labels.has(label))
  wordless = arguments(short)
    .map(argument => match (argument.label, values.wording(argument.value)) {
      (none, some(wording)) => wordless_key(values.frame, :other(wording))
      else => "{argument.label else ""}={values.fingerprint(argument.value)}"
    })

  [
    ["{values.fingerprint(value)}"],
    ["{values.fingerprint(short)}"],
    [key(with_only(code, label => labels.has(label)))],
    ["{function(code)} {wordless.sorted()}"],
  ]
}

fn named(call: Expr, label: Str) -> Expr? {
  :call(_, given) = call else return none
  given.first_where(argument => argument.label == label)?.value
}

// Lists the named values of a default's mirror image that it doesn't have itself.
fn turning_labels(values: Values, goal: Goal) -> List<Text> {
  arguments(goal.wanted).filter_map(argument => {
    label = try argument.label
    is_same = named(goal.original, label) is some(value) and values.are_equal(value, argument.value)
    if is_same { none } else { some(label) }
  })
}

// Leaves out of a default's mirror image the named values that need no mirroring and that a call
// doesn't give. From the call, it leaves out any that only undo the default's, as pad_left=0 does.
pub fn comparable(values: Values, goal: Goal, call: Expr) -> (Expr, Expr) {
  image = goal.wanted
  needed = turning_labels(values, goal)
  (
    with_only(image, label => needed.has(label) or named(call, label) is not none),
    with_only(
      call,
      label => named(image, label) is not none or named(goal.original, label) is none,
    ),
  )
}

// Whether a call differs from a default's mirror image only in values that need mirroring.
fn sets_the_same(values: Values, goal: Goal, call: Expr) -> Bool {
  (image, actual) = comparable(values, goal, call)
  (wanted, given, originals) = (arguments(image), arguments(actual), arguments(goal.original))
  if wanted.size != given.size { return false }
  for at, argument in wanted {
    (own, original) = match argument.label {
      some(label) => (named(actual, label), named(goal.original, label))
      none => (some(copy given[at].value), some(copy originals[at].value))
    }

    is_still = original is some(value) and values.are_equal(value, argument.value)
    if own is not some(written) or (is_still and not values.are_equal(written, argument.value)) {
      return false
    }
  }

  true
}
