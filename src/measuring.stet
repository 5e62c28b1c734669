// Finds the width that goes with an item, or with its left edge.
part of frame

// The width of the item whose left edge is at this path.
pub fn Frame.width_at(self, path: Expr) -> Expr? {
  if @held_in(path) is some(:copy_of(original)) {
    @width_by_name(original)
  } else {
    @width_by_name(path)
  }
}

fn Frame.width_by_name(self, path: Expr) -> Expr? {
  if path == :variable("x") {
    return if @reading.x_is_cursor { none } else { @reading.x_width }
  }

  if @is_own_cursor(path) { return none }
  if @role_in_tuple(path) == :box { return @width_of(try path.without_indexes().owner()) }
  name = try path.last_name()
  if @is_coordinate(path) { @owners_width(path, name) } else { @sibling_width(path, name) }
}

// Returns icon.width for icon.x, even if nothing uses that. Of those that are used, `w` comes
// first.
fn Frame.owners_width(self, path: Expr, name: Str) -> Expr? {
  if @kinds(@context_of(path)).last() == some(some(:filler)) { return none }  // As in pos.x.
  usual = try width_name(name, usual_width)
  var names = width_words.reversed().filter_map(word => width_name(name, word))
  if name is "x" | "get_x" | "getX" {
    for other in width_names { names.push_unique(other) }
  }

  bare = if path is :call(method, _) { method } else { path }
  @usage.first_used(names.map(each => bare.with_last_name(each)))
    else @usage.as_called(path).with_last_name(usual)
}

// Returns icon_width for icon_x, but only if it's used. Here `width` comes before `w`.
fn Frame.sibling_width(self, path: Expr, name: Str) -> Expr? {
  width_words
    .filter_map(word => {
      sibling = try width_name(name, word)
      swaps_alike = @naming.swap_name(sibling) == width_name(@naming.swap_name(name), word)
      width = try @usage.first_used([path.with_last_name(sibling)])
      if swaps_alike and width != @container { width } else { none }
    })
    .first()
}

// The width of an item that a call places, if the pair uses that or the item's x. The two count
// the same, since mirroring an x brings in the width that's spelled like it.
pub fn Frame.width_of(self, item: Expr) -> Expr? {
  if not @usage.may_measure(item) { return none }
  path = try (width_names + ["x", "get_x"])
    .map(name => Expr.attribute(copy item, name))
    .first_where(each => @usage.is_in_pair(each) and not @usage.is_item(each))
    .map(each => @usage.as_called(each))
  found = if is_width(path) { path } else { try @width_at(path) }
  if found == @container { none } else { found }
}

// Lists the widths that a bare x could move by. One that's hardly used but to mirror an x is the
// likeliest, so the rarest come first. The order mustn't depend on how the sums are written.
fn ranked_widths(
  mentions: Mentions,
  usage: Usage,
  container: Expr,
  vocabulary: Vocabulary,
) -> List<Expr> {
  var widths = mentions.paths.filter(path => {
    usage.holds_width(path)
      and not mentions.called.has(path)
      and usage.first_used([path]) == path
      and path != container
      and vocabulary.opposites.swap(print(path)) == print(path)
  })

  var uses = Map<Text, Int>()
  for width in widths { uses.increment(print(width)) }
  widths.sort_by(width => (uses[print(width)], print(width)))
  widths.dedup()
  widths
}

// The width that the reading allows for in `item.move(x, y)`. In place of a neighbor's, it's the
// item's own, which is spelled the same way if the function never uses it.
pub fn Frame.guess_for(self, item: Expr) -> Expr? {
  guess = try @reading.x_width
  is_neighbors = match width_owner(guess) {
    some(owner) => not owner.contains(item)
      and (item.last_name() is none or owner.last_name() != item.last_name())
    none => @neighbors.has((copy item, copy guess))
  }

  if not is_neighbors { return guess }

  // Its own width would repeat the call, and so double a chain of moves at each link.
  if has_call_with_values(item) { return none }
  name = width_names.first_where(each => guess.last_name() == each) else usual_width
  alike = Expr.attribute(copy item, name)
  own = @usage.first_used(width_names.map(each => Expr.attribute(copy item, each)))
    else (if guess is :call(_, _) { Expr.call(alike, []) } else { alike })
  if own == @container { none } else { own }
}

fn has_call_with_values(expr: Expr) -> Bool {
  expr is :call(_, [_, ..]) or expr.parts().any(has_call_with_values)
}

// Finds icon and label_width in `icon.move(label_x + label_width, y)`.
fn neighbors_in(actions: [Action]) -> Set<(Expr, Expr)> {
  var found = Set<(Expr, Expr)>()
  for action in actions {
    :other(:call(:attribute(item, _), [Argument { value: :sum(terms), .. }, ..])) =
      action else continue
    for edge in terms {
      for word in width_words {
        name = width_name(edge.last_name() else "", word) else continue
        found.extend(
          terms
            .filter(term => term.last_name() == name and name != word)
            .map(width => (copy item, copy width))
        )
      }
    }
  }

  found
}
