// Python's expressions and statements, in just the detail that mirroring needs.

// How tightly an expression binds, which decides where it needs parentheses.
pub type Precedence =
  | loose
  | either
  | both
  | negation
  | comparison
  | bits
  | sum
  | product
  | unary
  | atom

pub table Relation | symbol: Str {
  less             | "<"
  at_most          | "<="
  greater          | ">"
  at_least         | ">="
  equal            | "=="
  unequal          | "!="
}

pub type Brackets = tuple | list | dict

pub type Expr =
  | number(Text)  // Decimal digits, with or without a point.
  | string(Text)
  | variable(Text)
  | attribute(owner: Expr, name: Text)
  | entry(owner: Expr, key: Text)  // As in style["left"].
  | call(callee: Expr, arguments: List<Argument>)
  | group(Brackets, List<Argument>)
  | sum(List<Expr>)
  | negative(Expr)
  | product(Expr, Expr)
  | quotient(Expr, Expr)
  | compare(Expr, Relation, Expr)
  | form(Form)

// The label is a keyword, or a key in a dict.
pub data Argument { label: Text?, value: Expr }

// Any other syntax, as text with holes for the expressions in it.
pub data Form { holes: List<Hole>, end: Text, precedence: Precedence, is_unordered: Bool }
pub data Hole { before: Text, value: Expr, precedence: Precedence }

pub type Action =
  | assign(target: Expr, value: Expr)
  | step(target: Expr, amount: Expr)   // += or -=
  | give(function: Text, value: Expr)  // return
  | other(Expr)

// A compound statement's action is its header. Its `else` or `except` is a statement in its body.
pub data Statement { line: Int, action: Action, body: List<Statement> }
