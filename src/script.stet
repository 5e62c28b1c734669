// Works out what's known of a layout before it runs, whichever way its names are read.
import ./algebra { key }
import ./flips { is_edge, is_flip, is_move }
import ./frame { Frame, Surroundings }
import ./holders { with_holders }
import ./lines { Line, lines_of, new_value, things_of, with_inner }
import ./mirror { opposite }
import ./naming { Naming }
import ./source { Branch, Direction, Layout, Pair }
import ./syntax { Form, Hole, Statement, all_actions }
import ./usage { folded }

pub data Script {
  direction: Direction,  // That of the overrides.
  lines: List<Line>,
  helpers: Set<Text>,  // Just those whose last default isn't replaced.
  // The positions and offsets that the defaults take from the function's other branches.
  mirrored_inputs: Set<Text>,
  // Whether what's flipped or swapped is taken to be unmirrored, whatever it was worked out from.
  // Like a reading, it's tried both ways.
  trusts_flips: Bool = false,
}

pub fn prepare(
  layout: Layout,
  naming: Naming,
  surroundings: Frozen<Surroundings>,
  locals: Set<Text>,
) -> (Frame, Script) {
  lines = with_fixed_defaults(lines_of(layout), naming)
  statements = lines.map(line => Statement { ..line.statement, action: line.action })
  pair = Pair { ltr: Branch { line: 0, statements }, rtl: Branch { line: 0, statements: [] } }
  var frame = Frame.of(pair, copy naming, copy surroundings)
  inputs = mirrored_inputs(frame, lines)
  unreplaced = helpers(frame, lines, locals)
  var known = copy surroundings, kept = copy naming
  for line in with_inner(lines) {
    target = line.action.target() else continue
    if not line.is_default and not is_move(frame, line) { continue }

    // A list's elements are known by their spelling, so those of a helper stay as they were.
    is_list = new_value(line.action) is :group(:list, _)
      | :product(:group(:list, _), _)
      | :form(Form { holes: [Hole { before: "[", .. }, ..], .. })
    if is_list and unreplaced.has(key(target)) { continue }
    known.edit_value(paths => {
      _ = paths.assigned.add(folded(naming, target))
      if target.is_element() {
        _ = paths.filled.add(folded(naming, target.without_indexes()))
      }
    })

    // A left_icon that's flipped goes to the other side, and doesn't trade places with right_icon.
    if is_flip(frame, line) {
      target.walk(part => if part.last_name() is some(name) and not is_edge(frame, name) {
        _ = kept.kept.add(name)
      })
    }
  }

  frame = Frame.of(pair, kept, known)
  frame.surroundings = with_holders(copy frame, all_actions(statements))
  script = Script {
    direction: layout.direction,
    helpers: unreplaced,
    lines,
    mirrored_inputs: inputs,
  }

  (frame, script)
}

// A line that's marked as fixed says so of the default that it replaces too.
fn with_fixed_defaults(take lines: List<Line>, naming: Naming) -> List<Line> {
  opposites = naming.vocabulary.opposites
  defaults = things_of(lines, line => line.is_default)
  fixed = Set.of(
    things_of(lines, line => not line.is_default and line.statement.mark == :fixed)
      .map(thing => if defaults.has(thing) { thing } else { opposites.swap(thing) })
  )
  for edit line in lines {
    if line.is_default
        and line.statement.mark is none
        and line.thing is some(thing)
        and fixed.has(thing) {
      line.statement.mark = :fixed
    }
  }

  lines
}

fn mirrored_inputs(frame: Frame, lines: [Line]) -> Set<Text> {
  var found = Set<Text>(), set_so_far = Set<Text>()
  for line in lines {
    if not line.is_default { continue }
    new_value(line.action).walk(part => {
      if frame.role_of_target(part) is :offset | :point | :box
          and frame.is_assigned(part)
          and not set_so_far.has(key(part)) {
        _ = found.add(key(part))
      }
    })

    if line.thing is some(thing) { _ = set_so_far.add(thing) }
  }

  found
}

// Lists the local variables that another line reads. A variable's own steps don't count.
fn helpers(frame: Frame, lines: [Line], locals: Set<Text>) -> Set<Text> {
  var inputs = Set<Text>(), replaced = Set<Text>()
  for line in with_inner(lines) {
    targets = line.action.targets()
    for part in line.action.parts() {
      part.walk(inner => if inner is :variable(name) and not targets.has(inner) {
        _ = inputs.add(name)
      })
    }

    target = line.action.target() else continue
    if line.is_default {
      _ = replaced.swap_remove(key(target))
    } else {
      replaced.extend([key(target), key(opposite(frame, target))])
    }
  }

  Set.of(lines.filter_map(line => {
    thing = try line.thing
    names = line.action.targets().map(key)
    is_helper = names.all(name => locals.has(name)) and names.any(name => inputs.has(name))
    if is_helper and not replaced.has(thing) { some(thing) } else { none }
  }))
}
