import ./algebra { tidy }
import ./goals { goals_of }
import ./helpers { script_of }
import ./lines { new_value }
import ./printing { print }

// Writes the mirror image of the last default's value, for the end of the override.
fn spelling_of(defaults: Str, override: Str) -> Text? {
  (frame, script) = script_of(defaults, override)
  var values = Values(frame, script.lines), state = RunState {}
  goals = goals_of(frame, script, edit values).of_default.values()
  for line in script.lines {
    target = line.action.target() else continue
    values.set(edit state, target, values.of(state, new_value(line.action)))
  }

  spelled(values, state, goals[goals.size - 1].wanted, true).map(code => print(tidy(code)))
}

test "a name is used as it stands, whether or not it has been mirrored" {
  expect spelling_of("x = 8\na.cx = x + 4", "x = width - x") == "x - 4"
  expect spelling_of("x = 8\na.cx = x + 4", "f()") == "width - x - 4"
  expect spelling_of("pad_left = 8\ngap = pad_left", "f()") == "pad_left"
}

test "what nothing holds is written out, or got back" {
  expect spelling_of("side = 'left'\npack(side=side)", "f()") == `pack(side="right")`
  expect spelling_of("a.x += gap", "a.x += 1") == "a.x - 2 * gap - 1"
  expect spelling_of("col_x[i] += gap", "f()") == "col_x[i] - 2 * gap"
  expect spelling_of("a.pad_left = gap", "gap = 0") == "a.pad_left"
}

test "a value that's lost, or that's too long to write out, has no code" {
  expect spelling_of("a.pad_left = 2 * gap", "gap = 0") is none
  expect spelling_of("a = 'left'\n" + "a = f(a, a)\n".repeat(100), "f()") is none
}
