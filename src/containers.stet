// Chooses the width that a pair's positions are mirrored in.
part of frame

const usual_container = Expr.variable(usual_width)
const own_x = Expr.attribute(:variable("self"), "x")

// Also returns whether self.x is a cursor, as it is if a loop steps it and self has nothing else to
// be placed in.
fn choose_container(naming: Naming, usage: Usage, surroundings: Surroundings) -> (Expr, Bool) {
  // An item isn't placed inside itself.
  used = usage.used_among(naming.vocabulary.containers.flat_map(with_getters)).filter(width => {
    width.owner() is not some(owner)
      or not surroundings.assigned.has(folded(naming, :attribute(owner, "x")))
  })

  if surroundings.steps_own_x and used.all(is_own_width) {
    own = own_x.with_last_name(usual_width)
    spellings = usage.used_among(with_getters(own))
    return (if spellings is [first, ..] { usage.as_called(first) } else { own }, true)
  }

  (if used is [first, ..] { usage.as_called(first) } else { usual_container }, false)
}

fn is_own_width(width: Expr) -> Bool {
  width.owner() == own_x.owner() and width_names.has(width.last_name() else "")
}

// Whether this is a self.x that's a point, as self.pen_x is.
fn Frame.is_own_cursor(self, path: Expr) -> Bool { @has_own_cursor and path == own_x }
