import ./algebra { tidy }
import ./helpers { frame_of, parse }
import ./printing { print }

fn flip_of(path: Str) -> Text? {
  right_flip(frame_of("f({path})"), parse(path)).map(value => print(tidy(value)))
}

expect flip_of("x") == "width - x"
expect flip_of("a.x") == "width - a.width - a.x"
expect flip_of("a.centerx") == "width - a.centerx"
expect flip_of("a.left") == "width - a.left - a.width"
expect flip_of("a.right") == "width - a.right + a.width"
expect flip_of("col_x[i]") == "width - col_x[i]"
expect flip_of("a.offset_x") == "-a.offset_x"

test "these have no flip" {
  expect flip_of(each("y", "a.top", "logo.x", "margin_left", "scale_x", "left_edge", "text"))
    is none
}
