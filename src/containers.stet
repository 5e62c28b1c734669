// Chooses the width that a pair's positions are mirrored in.
part of frame

const own_x = Expr.attribute(:variable("self"), "x")

// Also returns whether self.x is a cursor, as it is if a loop steps it and self has nothing else to
// be placed in.
fn choose_container(
  naming: Naming,
  mentioned: Set<Text>,
  surroundings: Surroundings,
) -> (Expr, Bool) {
  // An item isn't placed inside itself.
  used = used_among(naming.vocabulary.containers, naming, mentioned, surroundings).filter(width => {
    width.owner() is not some(owner)
      or not surroundings.assigned.has(folded(naming, :attribute(owner, "x")))
  })

  if surroundings.steps_own_x and used.all(is_own_width) {
    own = own_x.with_last_name(usual_width)
    return (used_among([own], naming, mentioned, surroundings).first() else own, true)
  }

  (used.first() else :variable(usual_width), false)
}

// Lists the widths that the pair uses, and then those that its function does.
fn used_among(
  widths: [Expr],
  naming: Naming,
  mentioned: Set<Text>,
  surroundings: Surroundings,
) -> List<Expr> {
  var own = List<Expr>(), others = List<Expr>()
  for width in widths.flat_map(with_getters) {
    text = folded(naming, width)
    if not mentioned.has(text) and not surroundings.paths.has(text) { continue }

    // Where both are written, as in `parent.width()`, the call is the width.
    is_called = mentioned.has("{text}()") or surroundings.paths.has("{text}()")
    edit found = if mentioned.has(text) { own } else { others }
    found.push(if is_called { :call(width, []) } else { width })
  }

  own + others
}

fn is_own_width(width: Expr) -> Bool {
  width.owner() == own_x.owner() and width_names.has(width.last_name() else "")
}

// Whether this is a self.x that's a point, as self.pen_x is.
fn Frame.is_own_cursor(self, path: Expr) -> Bool { @has_own_cursor and path == own_x }
