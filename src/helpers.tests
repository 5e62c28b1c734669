import ./source { Source }
import ./syntax { Expr }

pub fn parse(code: Str) -> Expr {
  :other(expr) = Source.statements(code)[0].action else panic("that isn't an expression")
  expr
}
