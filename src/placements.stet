// Finds the items that a loop places by assignment, as in `tab.x = x`. A call that doesn't mention
// such an item isn't placing it, so a bare x there is a point, and not the item's left edge.
import ./frame { Frame }
import ./mirror { value_names }
import ./syntax { Expr, Statement }
import ./widths { width_owner }

// `owner` is what's given a position, such as tab.rect. That's the item too, unless the loop sets
// the variable that it starts with.
pub data Placement {
  owner: Expr,
  item: Expr,
  is_set_by_loop: Bool,
  first_line: Int,
  last_line: Int,
}

pub fn placements_in(frame: Frame, block: [Statement]) -> List<Placement> {
  block.flat_map(statement => {
    var found = placements_in(frame, statement.body)
    if placement_by(frame, statement) is some(own) { found.push(own) }
    found
  })
}

fn placement_by(frame: Frame, statement: Statement) -> Placement? {
  :assign(edge, value) = statement.action else return none
  owner = try item_of(frame, edge)
  around = try frame.surroundings.loops.last_where(
    each => each.first_line <= statement.line <= each.last_line
  )
  if not sets_position(frame, edge, value) { return none }
  is_set_by_loop = root(edge) is :variable(name) and around.variables.has(name)
  item = if is_set_by_loop { root(edge) } else { owner }
  Placement {
    owner,
    item,
    is_set_by_loop,
    first_line: around.first_line,
    last_line: around.last_line,
  }
}

// Returns tab for tab.x, and for tab.pos.x.
fn item_of(frame: Frame, edge: Expr) -> Expr? {
  owner = try edge.owner()
  if frame.kinds(frame.context_of(edge)) is [some(:filler)] { owner.owner() } else { owner }
}

fn sets_position(frame: Frame, target: Expr, value: Expr) -> Bool {
  :group(_, items) = value else return frame.role_of_target(target) is :point | :box
  context = target.last_name() else ""
  value_names(frame, context, items).any(name => frame.role_of_name(context, name) is :point | :box)
}

fn root(path: Expr) -> Expr {
  if path.owner() is some(owner) { root(owner) } else { copy path }
}

// Lists the placed items that a width may be that of. With no line, any loop of the pair counts.
pub fn placed_items(frame: Frame, width: Expr?, line: Int?) -> List<Expr> {
  owner = width_owner(width else return [])
  frame.placements.filter_map(placed => {
    is_near = line is not some(at) or placed.first_line <= at <= placed.last_line
    is_its = if owner is some(named) { named.contains(placed.owner) } else { placed.is_set_by_loop }
    if is_near and is_its { some(placed.item) } else { none }
  })
}
