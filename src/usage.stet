// Knows which paths a pair uses and which its function does, and so which items and widths there
// are.
import ./algebra { key }
import ./items { is_item_before_dot, items_among }
import ./naming { Naming }
import ./syntax { Action, Expr }
import ./vocabulary { Vocabulary }
import ./widths { is_width }

// Gives the same text for a path and its opposite.
pub fn folded(naming: Naming, path: Expr) -> Text { fold(naming.vocabulary, path) }

fn fold(vocabulary: Vocabulary, path: Expr) -> Text { vocabulary.opposites.fold(key(path)) }

// The paths that some code uses, folded.
pub type Paths {
  all: Set<Text>,
  endings: Set<Text>,  // Their last names, each with its () if it's called.
  items: Set<Text>,    // Just those whose names could be taken for measures.
}

// Takes a function's dotted names, such as "self.width".
pub fn Paths.of_names(names: [Text], vocabulary: Vocabulary) -> Paths {
  all = Set.of(names.map(name => vocabulary.opposites.fold(name)))
  endings = Set.of(all.map(name => Text(name.cut_last('.').1 else name)))
  Paths { items: items_among(all, vocabulary), all, endings }
}

// Takes a pair's paths, which may also be like icon["width"] or font.width(text).
fn Paths.of(paths: [Expr], vocabulary: Vocabulary) -> Paths {
  all = Set.of(paths.map(path => fold(vocabulary, path)))
  endings = Set.of(paths.map(path => ending(vocabulary, path)))
  Paths { items: items_among(all, vocabulary), all, endings }
}

fn ending(vocabulary: Vocabulary, path: Expr) -> Text {
  vocabulary.opposites.fold(path.last_name() else "")
    + (if path is :call(_, _) { "()" } else { "" })
}

// A pair's paths as they're written, and as often.
pub data Mentions {
  paths: List<Expr> = [],
  called: Set<Expr> = Set(),   // The widths that it calls.
  numbers: Set<Expr> = Set(),  // Those that it does arithmetic on.
}

pub fn Mentions.of(actions: [Action]) -> Mentions {
  var found = Mentions {}
  for action in actions {
    for part in action.parts() {
      part.walk(expr => {
        if expr.last_name() is not none or is_width(expr) { found.paths.push(expr) }
        if expr is :call(callee, _) and is_width(callee) { _ = found.called.add(callee) }
        if expr.is_arithmetic() { found.numbers.extend(expr.parts().filter(is_width)) }
      })
    }
  }

  found
}

pub type Usage {
  vocabulary: Frozen<Vocabulary>,
  pair: Paths,
  function: Frozen<Paths>,
  numbers: Set<Text>,   // As in Mentions, but folded.
  measured: Set<Text>,  // The owners of the pair's paths that may be a width or an x.
}

pub fn Usage.of(
  mentions: Mentions,
  function: Frozen<Paths>,
  vocabulary: Frozen<Vocabulary>,
) -> Usage {
  owners = mentions.paths
    .filter(path => is_width(path) or path.last_name() is some("x" | "get_x"))
    .filter_map(path => path.owner())
  Usage {
    vocabulary,
    pair: Paths.of(mentions.paths, vocabulary),
    function,
    numbers: Set.of(mentions.numbers.map(path => fold(vocabulary, path))),
    measured: Set.of(owners.map(owner => fold(vocabulary, owner))),
  }
}

// Whether this is an item, though its name could be taken for a measure. A w that the pair does
// arithmetic on is a width, even if it's an item on another line.
pub fn Usage.is_item(self, path: Expr) -> Bool {
  if @pair.items.is_empty() and @function.items.is_empty() { return false }
  text = fold(@vocabulary, path)
  (@pair.items.has(text) or @function.items.has(text)) and not @numbers.has(text)
}

// The same for a path's owner. There even that w is an item, as in `w.x = w + 8`.
pub fn Usage.is_owning_item(self, owner: Expr) -> Bool {
  is_item_before_dot(owner.last_name() else "") or @is_item(owner)
}

// As `is_width`, but an item called w isn't one.
pub fn Usage.holds_width(self, path: Expr) -> Bool { is_width(path) and not @is_item(path) }

// A quick test of whether the pair may use an item's width or its x.
pub fn Usage.may_measure(self, item: Expr) -> Bool { @measured.has(fold(@vocabulary, item)) }

pub fn Usage.is_in_pair(self, path: Expr) -> Bool { @pair.all.has(fold(@vocabulary, path)) }

fn Usage.is_used(self, path: Expr) -> Bool {
  // Most spellings of a width are never used, and this rules them out quickly.
  last = ending(@vocabulary, path)
  if not @pair.endings.has(last) and not @function.endings.has(last) { return false }
  text = fold(@vocabulary, path)
  @pair.all.has(text) or @function.all.has(text)
}

// Lists the widths that the pair uses, and then those that just its function does.
pub fn Usage.used_among(self, widths: [Expr]) -> List<Expr> {
  var used = widths.filter(width => @is_used(width))
  if used.size > 1 { used.sort_by(width => not @is_in_pair(width)) }
  used
}

// The first of those, for an item's width. Unlike a container, which the table names, that can't
// be an item itself.
pub fn Usage.first_used(self, widths: [Expr]) -> Expr? {
  @as_called(try @used_among(widths).first_where(width => not @is_item(width)))
}

// If a width is ever called, as in `parent.width()`, the call is the width.
pub fn Usage.as_called(self, path: Expr) -> Expr {
  call = Expr.call(copy path, [])
  if @is_used(call) { call } else { copy path }
}
