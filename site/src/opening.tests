import ./bees/colony { Colony }
import ./fixtures { run, wild_meadow }

fn to_letter(content: Cell) -> u8 {
  match content {
    :air => '~'
    :empty => '.'
    :stored(load) => "scpf"[Int(load.flower)]
    :young(:egg(hours)) => 'x' + u8(hours / 24)
    :young(:larva(meals, _)) => '0' + u8(meals)
    :young(:pupa(hours)) => 'A' + u8(hours / 24)
  }
}

fn sketch_of(contents: Comb) -> Text {
  var text = ""
  for row in contents.chunks(grid.columns) { text.add("{row.map(to_letter).utf8_lossy()}\n") }
  text
}

fn grown_sketch(seed: Int) -> Text {
  var bees = Colony(comb.bare(), seed)
  run(edit bees, 150, field: wild_meadow())
  sketch_of(bees.hive.cells)
}

test "the opening comb is the one in the sketch, and has the usual outline" {
  expect sketch_of(cells()).bytes == sketch
  for id, content in cells() { expect (content is not :air) == comb.is_in_outline(id) }
}
