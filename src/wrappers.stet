// Recognizes the expressions that a position stays one through, such as `ceil(a)` and `a or b`.
import ./syntax { Argument, Expr, Form, map_values }

pub type Wrapper =
  | conversion  // ceil(a), floor(a) or float(a)
  | summary     // The min, max or mean of a list or a generator.
  | average     // sum(list) / count
  | division    // (a + b + c) // 3
  | either      // a or b

pub fn wrapper(expr: Expr) -> Wrapper? {
  match expr {
    :call(callee, values) if values is [first, ..] => match function_name(callee) {
      "ceil" | "floor" | "float" if values.size == 1 and first.is_plain() => :conversion
      "min" | "max" | "mean" | "fmean"
        if is_list(first) and values[1..].all(value => value.label == "default") => :summary
      else => none
    }
    :quotient(total, count) if is_average(total, count) => :average
    :form(Form { holes: [total, count], .. }) if count.before == " // " => {
      if is_average(total.value, count.value) { return :average }
      if count.value is :number(digits) and digits != "2" { :division } else { none }
    }
    :form(Form { holes: [_, second, ..], is_unordered: false, .. }) if second.before == " or " =>
      :either
    else => none
  }
}

fn function_name(callee: Expr) -> Str {
  match callee {
    :variable(name) | :attribute(:variable("math" | "statistics" | "numpy" | "np"), name) => name
    else => ""
  }
}

fn is_average(total: Expr, count: Expr) -> Bool {
  total is :call(:variable("sum"), [list])
    and is_list(list)
    and (count is :number(_) | :call(:variable("len"), _) or count.last_name() is not none)
}

fn is_list(argument: Argument) -> Bool {
  argument.is_plain() and (argument.value.last_name() is not none or is_spelled_out(argument.value))
}

pub fn is_spelled_out(list: Expr) -> Bool {
  match list {
    :group(_, items) => items.all(item => item.is_plain())
    :sum(lists) => lists.all(is_spelled_out)
    :form(Form { holes: [_, second, ..], .. }) => second.before == " for "
    else => false
  }
}

// Returns a for int(a), floor(a) and the like, and for a itself.
pub fn unconverted(expr: Expr) -> Expr {
  if wrapper(expr) == :conversion { expr.parts()[1] } else { expr.unrounded() else expr }
}

// Returns col_x for max(col_x), where a wrapper's values aren't spelled out.
pub fn named_list(expr: Expr) -> Expr? {
  list = match wrapper(expr) {
    some(:summary) => expr.parts()[1]
    some(:average) => expr.parts()[0].parts()[1]
    else => return none
  }

  if is_spelled_out(list) { none } else { list }
}

// Lists the values that a wrapper spells out.
pub fn wrapped(expr: Expr) -> List<Expr> {
  var found = List<Expr>()
  _ = map_wrapped(
    expr,
    other => other,
    value => {
      found.push(value)
      :number("0")
    },
  )

  found
}

// Replaces those by `change`, and a wrapper's other parts by `change_other`. A list that's spelled
// out counts as a wrapper here.
pub fn map_wrapped(
  expr: Expr,
  change_other: readonly fn(Expr) -> Expr,
  change: fn(Expr) -> Expr,
) -> Expr {
  match (wrapper(expr), expr) {
    (some(:conversion), :call(callee, values)) => :call(callee, map_values(values, change))
    (some(:either), _) | (_, :group(_, _)) => expr.map_parts(change)
    (some(:division), _) => {
      count = expr.parts()[1]
      map_first(expr, change_other, total => :product(count, change(:quotient(total, count))))
    }
    (some(:average), _) =>
      map_first(expr, change_other, total => map_wrapped(total, change_other, change))
    (_, :call(callee, values)) if values is [list, ..] => :call(
      callee,
      [Argument { label: none, value: map_wrapped(list.value, change_other, change) }]
        + map_values(values[1..], change),
    )
    (_, :sum(_)) => expr.map_parts(list => map_wrapped(list, change_other, change))
    (_, :form(_)) => map_first(expr, change_other, change)
    else => change_other(expr)
  }
}

fn map_first(
  expr: Expr,
  change_other: readonly fn(Expr) -> Expr,
  change: fn(Expr) -> Expr,
) -> Expr {
  var is_first = true
  expr.map_parts(part => if replace(edit is_first, false) {
    change(part)
  } else {
    change_other(part)
  })
}

table opposite_function(name: Str) -> Str? {
  "ceil"  => "floor"
  "floor" => "ceil"
  "min"   => "max"
  "max"   => "min"
  else    => none
}

// The wrapper that does the same to values that run the other way.
pub fn traded(expr: Expr) -> Expr {
  :call(callee, values) = expr else return copy expr
  name = opposite_function(function_name(callee)) else return copy expr
  :call(callee.with_last_name(name), values)
}
