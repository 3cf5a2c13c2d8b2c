// The comb that the page opens on. Nobody designed it: opening.txt is a sketch of what the bees
// made of a bare comb in 150 days, which takes too long to work out while the page loads. To make
// another, call `grown_sketch` in opening.tests.
import ./rules/cell { Cell }
import ./rules/comb { Comb }
import ./rules/food { Flower, Load, capacity }
import ./rules/grid

const sketch: [u8] = embed "opening.txt"

pub fn cells() -> Comb {
  // The sketch only has ages in days, so the young are spread through the hours of theirs.
  List.filled_by(grid.cell_count, id => from_letter(sketch[id + grid.row(id)], id % 6 * 4))
}

fn from_letter(letter: u8, hours: Size) -> Cell {
  match letter {
    '~' => :air
    '.' => :empty
    's' => full_of(:sunflower)
    'c' => full_of(:clover)
    'p' => full_of(:poppy)
    'f' => full_of(:cornflower)
    'x'..='z' => :young(:egg(Int(letter - 'x') * 24 + hours))
    '0'..='3' => :young(:larva(letter - '0', hours))
    'A'..='M' => :young(:pupa(Int(letter - 'A') * 24 + hours))
    else => panic("opening.txt has a letter that means nothing")
  }
}

fn full_of(flower: Flower) -> Cell { :stored(Load { flower, portions: capacity }) }
