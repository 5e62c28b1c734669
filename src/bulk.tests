import ./helpers { built_in, overridden, paired, read_module }

fn oversized(code: Str) -> Int? {
  oversized_line(read_module(paired("f()", "if a:\n  {code}")), Frozen.of(built_in))
}

fn repeated(count: Size, shape: Str, between: Str) -> Text {
  List.filled_by(count, n => shape.replace("@", "{n}")).join(between)
}

// README.md gives these.
expect oversized("pad_left = " + repeated(9, "(a@ + b@)", " * ")) is none
expect oversized("pad_left = " + repeated(10, "(a@ + b@)", " * ")) == 6
expect oversized("x = {repeated(33, "@ if kind == @ else ", "")}0") == 6

test "a line that's just long or deep isn't refused" {
  code = each(
    "x = " + repeated(200, "a@.x", " + "),
    "points = [{repeated(5000, "a@.x", ", ")}]",
    "f(g(x={repeated(32, "a@.x + @ if kind == @ else ", "")}0))",
    "style" + repeated(40, ".add(@)", ""),
    "f(width=".repeat(24) + "a" + ")".repeat(24),
    "x = f(g(h({repeated(4, "3 * (1 - t) * (1 - t) * (1 - t) * (p@.x + gap)", " + ")})))",
  )
  expect oversized(code) is none
}

test "a default has the same limits, unless its override has nothing to do with it" {
  default = "pad_left = " + repeated(10, "(a@ + b@)", " * ")
  lines = ["pad_right = 1", "f()"].map(
    override => oversized_line(read_module(overridden(default, override)), Frozen.of(built_in))
  )
  expect lines == [some(2), none]
}
