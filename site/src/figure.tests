import ./rules/grid { middle }

test "a figure glides to where her bee is, and turns the same way" {
  var figure = Figure(Walker { at: middle })
  body = Walker { at: middle - 1, heading: 3 }
  figure.follow(body)
  expect center_of(middle - 1).x
    < figure.pose(1.0).at.x
    < figure.pose(0.5).at.x
    < center_of(middle).x

  for _ in 0..15 { figure.follow(body) }
  expect (figure.pose(0.0).at - center_of(middle - 1)).length() < 0.01
  expect figure.pose(0.0).facing.x < -0.99
}
