// Measures the pattern, for the viewer's chart and for the tests. No bee knows any of this.
import ./bees/census { Census }
import ./rules/comb { Comb }

pub const ring_count = 32

// The share of the cells, from 0 to 1, that hold each thing.
pub data Ring { young: F64 = 0.0, pollen: F64 = 0.0, honey: F64 = 0.0 }
pub Ring is vector

// One ring for each cell's width, going out from the middle of the nursery. The last ring has all
// the rest of the comb.
pub fn measure(cells: Comb) -> List<Ring> {
  counts = Census.of(cells)
  var totals = List.filled(ring_count, Ring {}), sizes = List.filled(ring_count, 0)
  for id, content in cells {
    if content is :air { continue }
    ring = counts.chill(id).round().to_int_clamped(0, ring_count - 1)
    sizes[ring] += 1
    if content is :young(_) { totals[ring].young += 1.0 }
    if content.portions(:pollen) > 0 { totals[ring].pollen += 1.0 }
    if content.portions(:honey) > 0 { totals[ring].honey += 1.0 }
  }

  List.filled_by(ring_count, ring => totals[ring] / F64(max(sizes[ring], 1)))
}

// The average of three shares: of the young that are in the middle, of the pollen that's in a band
// around them, and of the honey that's farther out. A comb that's filled at random scores about 40.
pub fn percent_sorted(cells: Comb) -> Int {
  counts = Census.of(cells)
  var young = 0, pollen = 0, honey = 0
  for id, content in cells {
    distance = counts.chill(id)
    if content is :young(_) and distance < 17 { young += 100 }
    if content.portions(:pollen) > 0 and 13 < distance < 24 { pollen += 100 }
    if content.portions(:honey) > 0 and distance > 17 { honey += 100 }
  }

  (young / max(counts.young, 1) + pollen / max(counts.pollen, 1) + honey / max(counts.honey, 1)) / 3
}
