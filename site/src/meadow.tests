import ./camera { Camera }

test "a wild meadow has every flower, all in view, on a wide screen or a tall one" {
  corner = each(vec2(72, 82), vec2(44, 150))
  area = Area { top_left: vec2(-corner.x, 0), bottom_right: corner }
  meadow = Meadow.wild(area)
  expect (meadow.count(:honey), meadow.count(:pollen)) == (336, 224)
  expect meadow.planted.all(plot => area.has(place_of(plot)))
  for flower in Flower.all {
    expect meadow.plots.count(plant => plant?.flower == flower) > 30
  }
}

type Side = Int where 1 <= it <= 4000

test "every window's wild meadow has 94 clovers and 72 cornflowers" (width: Side, height: Side) {
  meadow = Meadow.wild(Camera(vec2(F32(width), F32(height))).home())
  expect meadow.count_in_bloom(:honey, :autumn) == 94
  expect meadow.count_in_bloom(:pollen, :autumn) == 72
}

test "the brush sows and mows only what's under it" {
  var meadow = Meadow.bare()
  meadow.paint(vec2(60, 60), 10, :poppy)
  meadow.paint(vec2(60, 60), 5, none)
  expect meadow.count(:pollen) > 30 and meadow.count(:honey) == 0
  expect meadow.planted.all(plot => 5 < (place_of(plot) - vec2(60, 60)).length() <= 10)
}

test "nothing grows in the sky or behind the comb" {
  var meadow = Meadow.bare()
  meadow.paint(each(vec2(60, 15), vec2(0, 45)), 10, :clover)
  expect meadow.planted.is_empty()
}

test "a flower gives only its own food, and takes time to refill" {
  var meadow = Meadow.bare(), rng = random.new(1)
  meadow.paint(place_of(5), 0.01, :poppy)
  expect meadow.reserve(:honey, :summer, 0, edit rng) is none
  expect meadow.reserve(:pollen, :summer, 0, edit rng) == 5

  meadow.paint(place_of(5), 0.01, :poppy)
  expect meadow.reserve(:pollen, :summer, refill_ticks - 1, edit rng) is none
  expect meadow.reserve(:pollen, :summer, refill_ticks, edit rng) == 5
}

test "the grass beyond the meadow starts just past the outermost plants" {
  var meadow = Meadow.bare()
  meadow.paint(vec2(0, 0), 999, :clover)
  expect not meadow.heads().any(is_beyond)
  way = each(vec2(-1, 0), vec2(1, 0), vec2(0, 1))
  expect meadow.heads().any(at => is_beyond(at + way * 0.1))
  expect not is_beyond(vec2(200, 20))
}
