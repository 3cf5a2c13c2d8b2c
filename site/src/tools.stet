// What the viewer can choose between.
import ./rules/food { Flower }
import ./rules/season { Season, blooms }

pub const brush_radius: F32 = 6.5

pub table Tool | label: Str   | sows: Flower? | tip: Str {
  sunflower    | "Sunflower"  | :sunflower    | "Sow sunflowers, for deep golden honey"
  clover       | "Clover"     | :clover       | "Sow clover, for pale honey"
  poppy        | "Poppy"      | :poppy        | "Sow poppies, for red pollen"
  cornflower   | "Cornflower" | :cornflower   | "Sow cornflowers, for violet pollen"
  shears       | "Mow"        | none          | "Mow flowers, and see the bees live on their stores"
  knife        | "Knife"      | none          | "Cut out a piece of the comb, and turn it around"
  harvest      | "Harvest"    | none          | "Take honey from the comb, and put it in jars"
}

// It's none for a tool that doesn't sow.
pub fn Tool.when_it_blooms(self) -> Text? {
  flower = try @sows
  names = [Season.spring, :summer, :autumn, :winter]
    .filter(when => blooms(flower, when))
    .map(when => when.name)
  [.., last] = names else return none
  if names.size == 1 { return "{@label} blooms only in {last}." }
  "{@label} blooms in {names[..names.size - 1].join(", ")} and {last}."
}

pub table Pace | label: Str | ticks_per_second: F64 {
  paused       | "Pause"    | 0.0
  slow         | "Slow"     | 4.0
  normal       | "Normal"   | 15.0
  fast         | "Fast"     | 150.0
}

pub table Upset | label: Str | tip: Str {
  jumble        | "Jumble"   | "Shuffle every cell, and let the bees sort them again"
  frost         | "Frost"    | "Kill every flower in the meadow"
  new_comb      | "New comb" | "Start again from an empty comb and a wild meadow"
}
