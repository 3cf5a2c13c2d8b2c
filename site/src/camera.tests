test "the whole comb shows in any window, with meadow below it" {
  whole = Camera { window: each(vec2(1400, 940), vec2(390, 800), vec2(2560, 900)) }.whole()
  expect whole.has(vec2(-40, -3)) and whole.has(vec2(40, 80))
}

test "what's under the pointer stays there during a zoom" {
  var lens = Camera { window: vec2(1400, 940) }
  lens.move(Motion { x: 900.0, y: 390.0, scale: 4.0 }, Meadow.bare())
  expect (lens.to_scene(vec2(900, 390)) - vec2(20, 30)).length() < 0.01
  expect (lens.to_window(vec2(21, 30)) - vec2(940, 390)).length() < 0.1
}
