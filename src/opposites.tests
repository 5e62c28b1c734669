test "only whole words are swapped, and a new pair replaces the old ones" {
  var opposites = Opposites()
  opposites.pair("left", "right")
  opposites.pair("back", "forward")
  opposites.pair("back", "next")
  expect opposites.swap("left_of_right copyright") == "right_of_left copyright"
  expect opposites.swap("back next forward") == "next back forward"
}
