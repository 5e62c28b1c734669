// What's left of a block once its steps are set aside. Only claims use this.
import ./syntax { Action, Mark, Statement }

pub spec data Outline { line: Int, action: Action, mark: Mark?, body: [Outline] }

// An unmarked `x += …`, `x -= …` or `x = x + …` that does nothing else.
pub spec fn is_plain_step(statement: Statement) -> Bool {
  adds = match statement.action {
    :step(_, _) => true
    :assign(target, :sum(terms)) => terms.has(target)
    else => false
  }

  adds and statement.mark is none and statement.also_sets.is_empty()
}

// Every statement but those, in order and at any depth, as its author wrote it.
pub spec fn outline(block: [Statement]) -> [Outline] { block.flat_map(each => outline_of(each)) }

pub spec fn outline_of(statement: Statement) -> [Outline] {
  body = statement.body.flat_map(inner => outline_of(inner))
  if is_plain_step(statement) and body.is_empty() { return [] }
  [Outline { line: statement.line, action: statement.action, mark: statement.mark, body }]
}
