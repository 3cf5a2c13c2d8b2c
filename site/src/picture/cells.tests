import ../rules/food { Load }

test "a tile shows how full its cell is, or how grown its young one" {
  expect appearance(:stored(Load { flower: :clover, portions: 1 })) == (:honey, 0.25)
  expect appearance(:stored(Load { flower: :poppy, portions: 3 })) == (:pollen, 0.75)
  expect appearance(:young(:larva(3, 0))) == (:larva, 1)
  expect appearance(:young(:pupa(pupa_hours / 2))) == (:pupa, 0.5)
}
