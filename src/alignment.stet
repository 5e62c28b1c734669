// Decides which statement of one branch is the counterpart of which in the other.
import ./algebra { action_key, key }
import ./frame { Frame }
import ./matching { Matching }
import ./mirror { mirror }
import ./syntax { Action, Statement, all_actions }
import ./unjudged { is_unjudged, judged_part, without_value }
import ./variants { with_vertical_items_swapped, wordless_key }

pub fn align(frame: Frame, ltr: [Statement], mirrored: [Action], rtl: [Statement]) -> Matching {
  var matching = known_pairs(ltr, rtl)
  align_rest(frame, edit matching, ltr, mirrored, rtl)
  matching
}

// Matches the statements that were matched while a cursor was followed.
pub fn known_pairs(ltr: [Statement], rtl: [Statement]) -> Matching {
  var matching = Matching(ltr.size, rtl.size)
  matching.join_by(at => ltr[at].pair, at => rtl[at].pair)
  matching
}

// Statements may be in any order. Each round settles for less of a likeness than the one before.
pub fn align_rest(
  frame: Frame,
  edit matching: Matching,
  ltr: [Statement],
  mirrored: [Action],
  rtl: [Statement],
) {
  keys = rtl.map(statement => action_key(statement.action))
  matching.join_by(at => key_if_fixed(ltr[at]), at => keys[at])
  matching.join_by(at => action_key(ltr[at].action), at => key_if_fixed(rtl[at]))
  matching.join_by(
    at => key_with_body(ltr[at], action => judged_part(frame, mirror(frame, action))),
    at => key_with_body(rtl[at], action => judged_part(frame, action)),
  )
  matching.join_by(at => action_key(mirrored[at]), at => keys[at])
  has_unjudged = mirrored.any(action => is_unjudged(frame, action))
  matching.join_by(
    at => key_if_unjudged(frame, mirrored[at]),
    at => if has_unjudged { some(action_key(without_value(rtl[at].action))) } else { none },
  )
  matching.join_by(
    at => action_key(with_vertical_items_swapped(frame, mirrored[at])),
    at => keys[at],
  )
  matching.join_by(at => action_key(ltr[at].action), at => keys[at])
  matching.join_by(
    at => wordless_key(frame, mirrored[at]),
    at => wordless_key(frame, rtl[at].action),
  )
  matching.join_by(at => topic(mirrored[at]), at => topic(rtl[at].action))
  matching.join_by(at => subject(mirrored[at]), at => subject(rtl[at].action))
  matching.join_by(at => subject(ltr[at].action), at => subject(rtl[at].action))
}

fn key_if_fixed(statement: Statement) -> Text? {
  if statement.mark == :fixed { action_key(statement.action) } else { none }
}

fn key_if_unjudged(frame: Frame, action: Action) -> Text? {
  if is_unjudged(frame, action) { action_key(without_value(action)) } else { none }
}

// Tells apart compound statements that have one header.
fn key_with_body(statement: Statement, change: fn(Action) -> Action) -> Text? {
  if statement.body.is_empty() { return none }
  all_actions([statement]).map(action => action_key(change(action))).sorted().join("\n")
}

// What a statement sets or calls, or else what kind of statement it is.
fn subject(action: Action) -> Text {
  match action {
    :assign(target, _) | :step(target, _) => "{key(target)} ="
    :give(_, _) => "return"
    :other(:call(callee, _)) => "{key(callee)}()"
    :other(:form(form)) => form.holes.first()?.before else form.end
    :other(_) => "expression"
  }
}

// Tells apart statements that have one subject, such as row.add(icon, …) and row.add(label, …).
fn topic(action: Action) -> Text {
  detail = match action {
    :step(_, _) => "+"
    :other(:call(_, [first, ..])) => key(first.value)
    else => ""
  }

  "{subject(action)} {detail}"
}
