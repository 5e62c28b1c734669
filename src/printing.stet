// Writes syntax trees as Python.
import ./syntax { Action, Argument, Brackets, Expr, Precedence }

pub fn precedence(expr: Expr) -> Precedence {
  match expr {
    :number(_) | :string(_, _) | :variable(_) | :attribute(_, _) | :entry(_, _) => :atom
    :call(_, _) | :group(_, _) => :atom
    :sum(_) => :sum
    :negative(_) => :unary
    :product(_, _) | :quotient(_, _) => :product
    :compare(_, _, _) => :comparison
    :form(form) => form.precedence
  }
}

pub fn print(expr: Expr) -> Text {
  match expr {
    :number(text) | :variable(text) => text
    :string(text, _) => quoted(text)
    :attribute(owner, name) => "{operand(owner, :atom)}.{name}"
    :entry(owner, key) => "{operand(owner, :atom)}[{quoted(key)}]"
    :call(callee, arguments) =>
      "{operand(callee, :atom)}({arguments.map(print_argument).join(", ")})"
    :group(brackets, items) => print_group(brackets, items)
    :sum(terms) => print_sum(terms)
    :negative(value) => "-{operand(value, :unary)}"
    :product(left, right) => "{operand(left, :product)} * {operand(right, :unary)}"
    :quotient(left, right) => "{operand(left, :product)} / {operand(right, :unary)}"
    :compare(left, relation, right) =>
      "{operand(left, :bits)} {relation.symbol} {operand(right, :bits)}"
    :form(form) =>
      form.holes.map(hole => hole.before + operand(hole.value, hole.precedence)).join("") + form.end
  }
}

pub fn print_action(action: Action) -> Text {
  match action {
    :assign(target, value) => "{print(target)} = {print(value)}"
    :step(target, :negative(amount)) => "{print(target)} -= {print(amount)}"
    :step(target, amount) => "{print(target)} += {print(amount)}"
    :give(_, value) => "return {print(value)}"
    :other(expr) => print(expr)
  }
}

// Adds parentheses if the expression binds less tightly than its place needs.
fn operand(expr: Expr, needed: Precedence) -> Text {
  if Int(precedence(expr)) < Int(needed) { "({print(expr)})" } else { print(expr) }
}

fn print_sum(terms: [Expr]) -> Text {
  var text = ""
  for index, term in terms {
    text.add(match term {
      _ if index == 0 => operand(term, :sum)
      :negative(value) => " - {operand(value, :product)}"
      else => " + {operand(term, :product)}"
    })
  }

  text
}

fn print_argument(argument: Argument) -> Text {
  if argument.label is some(label) {
    "{label}={print(argument.value)}"
  } else {
    print(argument.value)
  }
}

fn print_group(brackets: Brackets, items: [Argument]) -> Text {
  inside = items
    .map(item => {
      if item.label is some(key) { "{quoted(key)}: {print(item.value)}" } else { print(item.value) }
    })
    .join(", ")

  match brackets {
    :tuple => if items.size == 1 { "({inside},)" } else { "({inside})" }
    :list => "[{inside}]"
    :dict => "\{{inside}}"
  }
}

fn quoted(text: Str) -> Text {
  var result = "\""
  for char in text.chars {
    match char {
      '"' | '\\' => result.add("\\{char}")
      '\n' => result.add("\\n")
      '\t' => result.add("\\t")
      _ if char.is_unsafe_to_print() => result.add(escaped(Int(char)))
      else => result.push_char(char)
    }
  }

  result + "\""
}

fn escaped(code: Int) -> Text {
  if code <= 0xffff { "\\u{code.hex(4)}" } else { "\\U{code.hex(8)}" }
}
