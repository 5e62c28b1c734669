// Finds the paired branches in Python source, with Python's own ast module. source.py answers the
// port.
import ./syntax { Statement }

pub type Direction = ltr | rtl

// The names and strings that stand for each direction in a test, such as rtl and hebrew.
pub data Directions { ltr: List<Text>, rtl: List<Text> }

// If it's a whole function, the parameters that have defaults are assignments on its first line.
pub data Branch { line: Int, statements: List<Statement>, parameters: List<Statement> = [] }
pub data Pair { ltr: Branch, rtl: Branch }

// If it has `a if rtl else b` in it, the choice is made for the defaults' direction.
pub data Default { statement: Statement, is_chosen: Bool }

// An `if` that tests just the direction and has no counterpart, with the defaults right above it.
pub data Override {
  line: Int,
  is_ignored: Bool,
  defaults: List<Default>,
  statements: List<Statement>,
}

// The overrides that go together, and the direction that they're for.
pub data Layout { direction: Direction, overrides: List<Override> }

pub fn Layout.is_ignored(self) -> Bool { @overrides.any(each => each.is_ignored) }

// Lists the defaults and the overrides' statements, in order.
pub fn Layout.statements(self) -> List<Statement> {
  @overrides.flat_map(each => each.defaults.map(default => default.statement) + each.statements)
}

// The variables are those that it sets, in its header or its body. `stepped` has the paths that it
// adds to or subtracts from.
pub data Loop { first_line: Int, last_line: Int, variables: List<Text>, stepped: List<Text> }

// The pairs in one function, every dotted name that it uses, such as self.width, and its loops,
// outermost first.
pub data Scope {
  pairs: List<Pair>,
  paths: List<Text>,
  loops: List<Loop>,
  layouts: List<Layout>,  // In the order of their lines.
  locals: List<Text>,     // Only listed if it has a layout.
}

pub data Module {
  scopes: List<Scope>,
  names: List<Text>,              // Every name in the file.
  fixed_items: List<List<Text>>,  // The paths of those that a comment outside the branches marks.
  unpaired_lines: List<Int>,      // Where only one direction has a branch, even an override.
}

pub data Unreadable { line: Int?, message: Text }

pub port Source {
  read(source: [u8], directions: Directions) readonly -> Module fails Unreadable
}
