test "equal keys are matched in order, and a later round only takes what's left" {
  (left, right) = (["a", "b", "a", "c"], ["a", "x", "a", "b", "y"])
  var matching = Matching(4, 5)
  matching.join_by(at => Text(left[at]), at => Text(right[at]))
  expect matching.of_left == [some(0), some(3), some(2), none]
  matching.join_by(_ => "any", at => if at == 1 { none } else { "any" })
  expect matching.of_right == [some(0), none, some(2), some(1), some(3)]
}
