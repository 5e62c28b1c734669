// Rewrites a block so that each variable's steps come last, as one.
//
// Left to right, a loop places an item and then steps past it. Right to left, it usually steps
// first and places the item there. Once the steps are put off, those are plainly mirror images.
import ./algebra { key }
import ./frame { is_width }
import ./order { paths }
import ./syntax { Action, Argument, Expr, Statement }

// The steps that have been put off, by variable, and the paths that their amounts read.
type Pending { amounts: Map<Text, List<Expr>> = Map(), inputs: Set<Text> = Set() }

pub fn has_cursor(block: [Statement]) -> Bool {
  block.any(statement => statement.action is :step(:variable(_), _))
}

// An unlabeled argument doesn't say which edge of an item it is. With `either_edge`, a step back by
// a width is left out of one.
pub fn defer_steps(block: [Statement], either_edge: Bool) -> List<Statement> {
  var result = List<Statement>(), pending = Pending {}
  for statement in block {
    if not pending.can_pass(statement) { result.append(pending.flush(statement.line)) }
    if statement.action is :step(:variable(name), amount)
        and statement.mark is none
        and not paths(amount).has(name) {
      pending.amounts.get_or_insert(name, []).push(amount)
      pending.inputs.extend(paths(amount))
    } else {
      action = statement.action.map_parts(part => pending.applied(part, either_edge))
      result.push(Statement { ..statement, action })
    }
  }

  result + pending.flush(block.last()?.line else 0)
}

// Whether the steps can be put off until after this statement.
fn Pending.can_pass(self, statement: Statement) -> Bool {
  if statement.mark is not none { return false }
  match statement.action {
    :assign(target, _) => target is :variable(_) | :attribute(_, _)
      and not @inputs.has(key(target))
      and not @amounts.has(key(target))
    :step(target, amount) =>
      not @inputs.has(key(target)) and not paths(amount).any(path => @amounts.has(path))
    :other(expr) => expr is :call(_, _)
    :give(_, _) => false
  }
}

fn Pending.flush(edit self, line: Int) -> List<Statement> {
  steps = @amounts.map((name, amounts) => {
    Statement {
      line,
      action: Action.step(:variable(name), :sum(amounts)),
      mark: none,
      flow: :straight,
      also_sets: [],
      body: [],
    }
  })

  self = Pending {}
  steps
}

// Adds the pending steps wherever their variables are read.
fn Pending.applied(self, expr: Expr, either_edge: Bool) -> Expr {
  match expr {
    :variable(name) if @amounts.get(name) is some(amounts) => :sum([expr] + amounts)
    :call(callee, arguments) if either_edge => :call(
      @applied(callee, either_edge),
      arguments.map(argument => @applied_to_either_edge(argument)),
    )
    else => expr.map_parts(part => @applied(part, either_edge))
  }
}

fn Pending.applied_to_either_edge(self, argument: Argument) -> Argument {
  if argument is Argument { label: none, value: :variable(name) }
      and @amounts.get(name) is some(amounts)
      and amounts.last() is some(:negative(size))
      and is_width(size) {
    return Argument { label: none, value: :sum([argument.value] + amounts[..amounts.size - 1]) }
  }

  Argument { label: argument.label, value: @applied(argument.value, either_edge: true) }
}
