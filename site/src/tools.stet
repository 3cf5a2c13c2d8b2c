// What the viewer can choose between.
import ./rules/food { Flower }
import ./rules/season { Season, blooms }

pub const brush_radius: F32 = 6.5

pub table Tool | label: Str   | sows: Flower? {
  sunflower    | "Sunflower"  | :sunflower
  clover       | "Clover"     | :clover
  poppy        | "Poppy"      | :poppy
  cornflower   | "Cornflower" | :cornflower
  shears       | "Mow"        | none
  knife        | "Knife"      | none
  harvest      | "Harvest"    | none
}

table purpose_of(tool: Tool, has_starved: Bool) -> Str {
  :sunflower  | _     => "Sow sunflowers, for deep golden honey"
  :clover     | _     => "Sow clover, for pale honey"
  :poppy      | _     => "Sow poppies, for red pollen"
  :cornflower | _     => "Sow cornflowers, for violet pollen"
  :shears     | false => "Mow flowers, and see the bees live on their stores"
  :shears     | true  => "Mow flowers"
  :knife      | _     => "Cut out a piece of the comb, and turn it around"
  :harvest    | _     => "Take honey from the comb, and put it in jars"
}

pub fn tool_tip(tool: Tool, has_starved: Bool) -> Text {
  purpose = purpose_of(tool, has_starved)
  if tool.when_it_blooms() is some(words) { "{purpose}. {words}" } else { purpose }
}

// It's none for a tool that doesn't sow.
pub fn Tool.when_it_blooms(self) -> Text? {
  flower = try @sows
  names = [Season.spring, :summer, :autumn, :winter]
    .filter(when => blooms(flower, when))
    .map(when => when.name)
  [.., last] = names else return none
  if names.size == 1 { return "{@label} blooms only in {last}." }
  "{@label} blooms in {names[..names.size - 1].join(", ")} and {last}."
}

pub table Pace | label: Str | ticks_per_second: F64 {
  paused       | "Pause"    | 0.0
  slow         | "Slow"     | 4.0
  normal       | "Normal"   | 15.0
  fast         | "Fast"     | 150.0
}

pub table Upset | label: Str {
  jumble        | "Jumble"
  frost         | "Frost"
  new_comb      | "New comb"
}

pub table upset_tip(upset: Upset, has_starved: Bool) -> Str {
  :jumble   | false => "Shuffle every cell, and let the bees sort them again"
  :jumble   | true  => "Shuffle every cell"
  :frost    | _     => "Kill every flower in the meadow"
  :new_comb | _     => "Start again from an empty comb and a wild meadow"
}
