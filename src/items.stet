// Finds the items whose names could be taken for measures, as those of w and focus_border could.
import ./vocabulary { Vocabulary }
import ./widths { width_names }
import ./words { words }

// By itself, w is a width. Before a dot, it's always an item.
pub fn is_item_before_dot(name: Str) -> Bool { name == "w" }

// Given the paths that some code uses, returns the owners that have that name, and any other such
// owner that has both an x and a width.
pub fn items_among(paths: Set<Text>, vocabulary: Vocabulary) -> Set<Text> {
  var items = Set<Text>()
  for path in paths {
    (owner, some(name)) = path.cut_last('.') else continue
    is_item = is_item_before_dot(owner.cut_last('.').1 else owner)
      or (width_names.any(width => paths.has("{owner}.{width}"))
        and words(name).map(word => vocabulary.kind(word)).filter(kind => kind != :filler)
          is [some(:position)]
        and vocabulary.kind(words(owner).last() else "") is not none)
    if is_item { _ = items.add(owner) }
  }

  items
}
