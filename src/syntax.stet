// Python's expressions and statements, in just the detail that mirroring needs.

// How tightly an expression binds, which decides where it needs parentheses.
pub type Precedence =
  | loose
  | either
  | both
  | negation
  | comparison
  | bits
  | sum
  | product
  | unary
  | atom

pub table Relation | symbol: Str {
  less             | "<"
  at_most          | "<="
  greater          | ">"
  at_least         | ">="
  equal            | "=="
  unequal          | "!="
}

// What holds once the two sides are exchanged.
pub fn Relation.reversed(self) -> Relation {
  match self {
    :less => :greater
    :at_most => :at_least
    :greater => :less
    :at_least => :at_most
    :equal | :unequal => self
  }
}

pub type Brackets = tuple | list | dict

pub type Expr =
  | number(Text)                            // Decimal digits, with or without a point.
  | string(text: Text, is_continued: Bool)  // Whether a `+` comes right after it.
  | variable(Text)
  | attribute(owner: Expr, name: Text)
  | entry(owner: Expr, key: Text)  // As in style["left"].
  | call(callee: Expr, arguments: List<Argument>)
  | group(Brackets, List<Argument>)
  | sum(List<Expr>)
  | negative(Expr)
  | product(Expr, Expr)
  | quotient(Expr, Expr)
  | compare(Expr, Relation, Expr)
  | form(Form)

// The label is a keyword, or a key in a dict.
pub data Argument { label: Text?, value: Expr }

// Any other syntax, as text with holes for the expressions in it.
pub data Form { holes: List<Hole>, end: Text, precedence: Precedence, is_unordered: Bool }
pub data Hole { before: Text, value: Expr, precedence: Precedence }

pub fn difference(left: Expr, right: Expr) -> Expr { :sum([left, :negative(right)]) }

pub fn negated(value: Expr) -> Expr {
  if value is :negative(inner) { inner } else { :negative(value) }
}

pub fn call_of(function: Str, values: [Expr]) -> Expr {
  :call(:variable(function), values.map(value => Argument { label: none, value }))
}

pub fn element(list: Expr, index: Int) -> Expr {
  holes: List<Hole> = [
    Hole { before: "", value: list, precedence: :atom },
    Hole { before: "[", value: :number("{index}"), precedence: :loose },
  ]
  :form(Form { holes, end: "]", precedence: :atom, is_unordered: false })
}

// Visits a sum's terms at any depth, each with its sign.
pub fn each_term(sum: Expr, sign: Int, visit: fn(Expr, Int)) {
  match sum {
    :sum(terms) => for term in terms { each_term(term, sign, visit) }
    :negative(inner) => each_term(inner, -sign, visit)
    else => visit(sum, sign)
  }
}

pub fn Expr.is_arithmetic(self) -> Bool {
  self is :sum(_) | :negative(_) | :product(_, _) | :quotient(_, _)
}

// Whether this is surely a string or a list, which `+` joins. `holds_one` says so of a name.
pub fn Expr.is_sequence(self, holds_one: readonly fn(Expr) -> Bool) -> Bool {
  match self {
    :string(_, _) | :group(_, _) | :call(:variable("str"), _) => true
    :call(:attribute(text, method), _) => method is not ("count" | "find" | "rfind" | "index"
        | "rindex" | "get" | "pop")
      and text.is_sequence(holds_one)
    :sum(_) | :product(_, _) => @parts().any(part => part.is_sequence(holds_one))
    _ if @conditional() is some((first, _, second)) =>
      first.is_sequence(holds_one) or second.is_sequence(holds_one)
    :form(Form { holes: [first, second, ..], .. }) =>
      first.before == "[" or (second.before == " % " and first.value.is_sequence(holds_one))
    else => holds_one(self)
  }
}

// The name at the end of a path such as icon.x, icon["x"] or icon.x().
pub fn Expr.last_name(self) -> Str? {
  match self {
    :variable(name) | :attribute(_, name) | :entry(_, name) => name
    :call(callee, []) => callee.last_name()
    else => none
  }
}

// What comes before a path's last name.
pub fn Expr.owner(self) -> Expr? {
  match self {
    :attribute(owner, _) | :entry(owner, _) => owner
    :call(callee, []) => callee.owner()
    else => none
  }
}

// If this is an item of a list, such as rows[i], returns the list.
pub fn Expr.indexed(self) -> Expr? {
  :form(Form { holes: [list, index, ..], .. }) = self else return none
  if index.before == "[" { list.value } else { none }
}

// Whether this is one item of a list, and not a slice.
pub fn Expr.is_element(self) -> Bool {
  self is :form(Form { holes: [_, index], end: "]", .. }) and index.before == "["
}

// Whether this is an item or a slice of a list.
pub fn Expr.is_subscript(self) -> Bool {
  self is :form(Form { holes: [list, ..], end, .. })
    and list.before.is_empty()
    and end.ends_with("]")
}

// If this is rows.append(row), returns the list.
pub fn Expr.appended_to(self) -> Expr? {
  if self is :call(:attribute(list, "append"), [only]) and only.is_plain() { list } else { none }
}

// Returns rows for rows[i][j].
pub fn Expr.without_indexes(self) -> Expr {
  claim if self is not :form(_) { result == self }

  if @indexed() is some(list) { list.without_indexes() } else { self }
}

// Lists the targets of an assignment that's kept as a form, such as `a *= b` or `a := b`, or of
// the header of a `for` or a `with`.
pub fn Expr.targets(self) -> List<Expr> {
  :form(Form { holes: [first, second], .. }) = self else return []
  target = match (first.before, second.before) {
    ("with ", " as ") => second.value
    ("for ", " in ") => first.value
    ("" | "(", operator) if operator.ends_with("= ") => first.value
    else => return []
  }

  target.unpacked()
}

// Lists a and b for the target of `a, b = f()`, and any other target by itself.
pub fn Expr.unpacked(self) -> List<Expr> {
  if self is :group(_, _) { @parts() } else { [self] }
}

pub fn Expr.with_last_name(self, name: Str) -> Expr {
  match self {
    :variable(_) => :variable(name)
    :attribute(owner, _) => :attribute(owner, name)
    :entry(owner, _) => :entry(owner, name)
    :call(callee, []) => :call(callee.with_last_name(name), [])
    else => self
  }
}

// Whether this is a call of min or max that lists its values.
pub fn Expr.is_extreme(self) -> Bool {
  self is :call(:variable("min" | "max"), arguments)
    and arguments.size >= 2
    and arguments.all(argument => argument.is_plain())
}

// If this is `a if condition else b`, returns a, the condition and b.
pub fn Expr.conditional(self) -> (Expr, Expr, Expr)? {
  :form(Form { holes: [first, condition, second], precedence: :loose, .. }) = self else return none
  if condition.before != " if " { return none }
  (first.value, condition.value, second.value)
}

pub fn conditional_of(first: Expr, condition: Expr, second: Expr) -> Expr {
  holes: List<Hole> = [
    Hole { before: "", value: first, precedence: :either },
    Hole { before: " if ", value: condition, precedence: :either },
    Hole { before: " else ", value: second, precedence: :either },
  ]
  :form(Form { holes, end: "", precedence: :loose, is_unordered: false })
}

// Whether this is one value, with no label and no star.
pub fn Argument.is_plain(self) -> Bool {
  is_spread = @value is :form(form) and form.holes is [first, ..] and first.before.starts_with("*")
  @label is none and not is_spread
}

// If this is int(a), round(a) or a // 2, returns the value before it's rounded.
pub fn Expr.unrounded(self) -> Expr? {
  match self {
    :call(:variable("int" | "round"), [only]) if only.is_plain() => only.value
    :form(Form { holes: [whole, two], .. }) if two.before == " // " and two.value is :number("2") =>
      Expr.quotient(whole.value, two.value)
    else => none
  }
}

// Lists the expressions that are directly inside this one.
pub fn Expr.parts(self) -> List<Expr> {
  match self {
    :number(_) | :string(_, _) | :variable(_) => []
    :attribute(inner, _) | :entry(inner, _) | :negative(inner) => [inner]
    :call(callee, arguments) => [callee] + arguments.map(argument => argument.value)
    :group(_, items) => items.map(item => item.value)
    :sum(terms) => terms
    :product(left, right) | :quotient(left, right) | :compare(left, _, right) => [left, right]
    :form(form) => form.holes.map(hole => hole.value)
  }
}

// Visits this expression and all that are inside it, outermost first.
pub fn Expr.walk(self, visit: fn(Expr)) {
  visit(self)
  for part in @parts() { part.walk(visit) }
}

// Whether this is `part`, or has it somewhere inside.
pub fn Expr.contains(self, part: Expr) -> Bool {
  claim if self == part { result }

  self == part or @parts().any(inner => inner.contains(part))
}

// Replaces each expression that's directly inside this one.
pub fn Expr.map_parts(self, change: fn(Expr) -> Expr) -> Expr {
  match self {
    :number(_) | :string(_, _) | :variable(_) => self
    :attribute(owner, name) => :attribute(change(owner), name)
    :entry(owner, key) => :entry(change(owner), key)
    :call(callee, arguments) => :call(change(callee), map_values(arguments, change))
    :group(brackets, items) => :group(brackets, map_values(items, change))
    :sum(terms) => :sum(terms.map(change))
    :negative(value) => :negative(change(value))
    :product(left, right) => :product(change(left), change(right))
    :quotient(left, right) => :quotient(change(left), change(right))
    :compare(left, relation, right) => :compare(change(left), relation, change(right))
    :form(form) => :form(Form {
      ..form,
      holes: form.holes.map(hole => Hole { ..hole, value: change(hole.value) }),
    })
  }
}

pub fn map_values(arguments: [Argument], change: fn(Expr) -> Expr) -> List<Argument> {
  arguments.map(argument => Argument { label: argument.label, value: change(argument.value) })
}

// Puts a value in place of a path, except where a lambda or a comprehension has its own.
pub fn replaced(expr: Expr, path: Expr, value: Expr) -> Expr {
  if expr == path { return copy value }
  if expr is :form(form) and binds(form, path) {
    var holes = copy form.holes
    outermost = holes.find_where(hole => hole.before == " in ")
    for at, edit hole in holes {
      if hole.before == "=" or at == outermost { hole.value = replaced(hole.value, path, value) }
    }

    return :form(Form { ..form, holes })
  }

  expr.map_parts(part => replaced(part, path, value))
}

fn binds(form: Form, path: Expr) -> Bool {
  if form.holes is [first, ..] and first.before.starts_with("lambda") {
    form.holes[..form.holes.size - 1].any(hole => hole.value == path and hole.before != "=")
  } else {
    form.holes.any(hole => hole.before.ends_with(" for ") and hole.value.contains(path))
  }
}

// Takes the place of a part of some code. It can't be mistaken for any of that code's own names,
// since in Python a # begins a comment.
pub const stand_in = Expr.variable("#")

// A stand-in that's only equal to that of an equal value.
pub fn stand_in_for(value: Expr) -> Expr { :call(stand_in, [Argument { label: none, value }]) }

pub type Action =
  | assign(target: Expr, value: Expr)
  | step(target: Expr, amount: Expr)   // += or -=
  | give(function: Text, value: Expr)  // return
  | other(Expr)

pub fn Action.target(self) -> Expr? {
  if self is :assign(target, _) | :step(target, _) { target } else { none }
}

// Lists what any kind of assignment stores its value in, such as a and b in `a, b = f()`.
pub fn Action.targets(self) -> List<Expr> {
  claim if self is :assign(only, _) | :step(only, _) and only is not :group(_, _) {
    result == [only]
  }

  match self {
    :assign(target, _) | :step(target, _) => target.unpacked()
    :other(form) => form.targets()
    :give(_, _) => []
  }
}

// If this adds an amount to its target, as `x += 1` and `x = x + 1` do, returns the two.
pub fn Action.as_step(self) -> (Expr, Expr)? {
  match self {
    :step(target, amount) => (target, amount)
    :assign(target, :sum(terms)) if terms.find(target) is some(at) =>
      (target, Expr.sum(copy terms[..at] + terms[at + 1..]))
    else => none
  }
}

// If this adds an amount to a path, whatever the path's value, returns the amount.
pub fn Action.step_of(self, path: Expr) -> Expr? {
  if @target() != path { return none }
  (_, amount) = try @as_step()
  if amount.contains(path) { none } else { amount }
}

pub fn Action.parts(self) -> List<Expr> {
  match self {
    :assign(target, value) | :step(target, value) => [target, value]
    :give(_, value) | :other(value) => [value]
  }
}

pub fn Action.map_parts(self, change: fn(Expr) -> Expr) -> Action {
  match self {
    :assign(target, value) => :assign(change(target), change(value))
    :step(target, amount) => :step(change(target), change(amount))
    :give(function, value) => :give(function, change(value))
    :other(expr) => :other(change(expr))
  }
}

// What a comment such as `# mirror: fixed` says of a statement, and of those inside it.
pub type Mark = fixed | ignore

// A way to leave a block early.
pub type Jump =
  | to_loop    // break or continue
  | to_except  // raise, in a `try` that has an `except`
  | to_caller  // return

// How a statement decides what runs next.
pub type Flow =
  | straight
  | choice         // if
  | catches(Jump)  // A loop, or a `try`.
  | clause         // else, except, finally or case
  | definition     // def or class
  | jump(Jump)

// A compound statement's action is its header. Its `else` or `except` is a statement in its body.
pub data Statement {
  line: Int,
  action: Action,
  mark: Mark?,
  flow: Flow,
  also_sets: List<Expr>,  // Besides its action's target, as a `for`, an `as` or a `*=` does.
  body: List<Statement>,
  // After a jump, nothing reads these stepped variables before they're set afresh.
  unread_after: List<Text> = [],
  // Whether it's made at once with the one before it, as in `a, b = b, a`.
  is_joined: Bool = false,
  // cursors.stet fills these in when it takes a cursor's steps out of the block.
  pair: Text? = none,  // Its counterpart has the same, and no other statement beside them does.
  drifts: List<Drift> = [],
}

// How far a right-to-left cursor is from the mirror image of the other, if at all, and the
// width of any item that it has just stepped back over. If the loop places that by assignment, it's
// among `placed`.
pub data Drift { cursor: Expr, amount: Expr?, width: Expr?, placed: List<Expr> }

// Lists what a statement sets, without its body.
pub fn Statement.sets(self) -> List<Expr> {
  var paths = copy @also_sets
  if @action.target() is some(target) { paths.push(target) }
  paths
}

// Lists the ways in which a statement may skip what follows it. Given a path, it lists just those
// after which that may be read.
pub fn Statement.jumps(self, before_reading: Expr? = none) -> List<Jump> {
  match @flow {
    :jump(_) if before_reading is some(:variable(name)) and @unread_after.has(name) => []
    :jump(jump) => [jump]
    :definition => []
    :straight | :choice | :catches(_) | :clause => @body.flat_map(inner => {
      inner.jumps(before_reading).filter(jump => @flow != :catches(jump) or inner.flow == :clause)
    })
  }
}

// Whether what follows a statement never runs.
pub fn Statement.always_jumps(self) -> Bool {
  jumping = @body.filter_map(inner => if inner.always_jumps() { some(inner.flow) } else { none })
  match @flow {
    :jump(_) => true
    :straight | :clause => jumping.any(flow => flow != :clause)
    :choice => jumping.has(:clause) and jumping.size > 1
    :catches(_) | :definition => false
  }
}

// Lists a statement, and those inside it that run when it does.
pub fn Statement.with_inner(self) -> List<read Statement> {
  var found: List<read Statement> = [self]
  if @flow != :definition {
    for inner in @body { found.append(inner.with_inner()) }
  }

  found
}

// Lists the actions of a block, with those of the blocks inside it.
pub fn all_actions(block: [Statement]) -> List<Action> {
  block.flat_map(statement => [statement.action] + all_actions(statement.body))
}
