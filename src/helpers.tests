import ./source { Source }
import ./syntax { Action, Expr, Statement }

pub fn parse_block(code: Str) -> List<Statement> { Source.statements(code) }

pub fn parse_action(code: Str) -> Action { parse_block(code)[0].action }

pub fn parse(code: Str) -> Expr {
  :assign(_, value) = parse_action("_ = {code}") else panic("that isn't an expression")
  value
}
