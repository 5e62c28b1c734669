import ./helpers { frame_of, parse }

test "a name's words give its role" {
  (role, paths) = each(
    (Role.vertical, "y icon.top margin_bottom y_label offset.y self.get_y() left_panel.top dy"),
    (
      Role.distance,
      "margin_left left_padding margin.left style['left'] scale_x icon_width arrow_left Align.LEFT",
    ),
    (Role.offset, "dx offset_x x_offset shadow.offset.x translateX sign"),
    (Role.point, "icon.left rect.right() left_edge center_x mouse.x"),
    (Role.box, "x x1 icon.x x_pos start_x"),
    (Role.unknown, "top_bar left_panel offset color"),
  )
  for path in paths.words() {
    expect (path, frame_of("pass").role_of_target(parse(path))) == (path, role)
  }
}

test "what no branch sets is the same in both, unless the reading says that it moves" {
  var frame = frame_of("dx = 1\nleft_icon_x = 2")
  expect frame.role_of_value(parse("start_x")) == :box
  frame.reading.inputs_move = false
  roles = "dx step_dx start_x right_icon_x icon.x mouse_x logo.x".words()
    .map(path => frame.role_of_value(parse(path)))
  expect roles == [:offset, :distance, :distance, :box, :box, :point, :distance]
}

test "the container is the first of the table's widths that the code uses" {
  (code, container) = each(
    ("x = 1", "width"),
    ("x = self.width - width", "self.width"),
    ("x = self.width - parent.width()", "parent.width()"),
    ("self.x = self.width", "width"),
  )
  expect print(frame_of(code).container) == container
}

test "an item's width is named after its x" {
  frame = frame_of("f(label.w, icon_width, screen_width)")
  (path, width) = each(
    ("icon.x", "icon.width"),
    ("label.x", "label.w"),
    ("icon.getX()", "icon.getWidth()"),
    ("icon_x", "icon_width"),
    ("start_x", "none"),
    ("screen_x", "none"),
    ("pos.x", "none"),
    ("icon.centerx", "none"),
  )
  expect (frame.width_at(parse(path)).map(print) else "none") == width
}
