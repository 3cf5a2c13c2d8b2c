test "there are leaves all along the bough, wherever the view is and however wide" {
  (left, width) = each((-75, 150), (-170, 340), (120, 20), (-3000, 6000))
  found = leaves(
    Camera2d { top_left: vec2(F32(left), -9), size: vec2(F32(width), 94) },
    0,
    scenery.of(:summer),
  )
  for x in left..left + width by 10 {
    expect found.count(leaf => F32(x) <= leaf.stalk.x < F32(x + 10)) > 20
  }
}
