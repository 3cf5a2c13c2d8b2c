// The seasons, and what blooms in each.
import ./food { Flower }

pub const days_per_season = 90

pub table Season | label: Str {
  summer         | "Summer"
  autumn         | "Autumn"
  winter         | "Winter"
  spring         | "Spring"
}

pub table blooms(flower: Flower, season: Season) -> Bool {
  _                      | :summer => true
  :clover or :cornflower | :autumn => true
  :clover or :poppy      | :spring => true
  _                      | _       => false
}

claim every flower: Flower {
  blooms(flower, :summer)
    and blooms(flower, :autumn) == (flower is :clover | :cornflower)
    and not blooms(flower, :winter)
    and blooms(flower, :spring) == (flower is :clover | :poppy)
}

// `day` counts from 1 in each season.
pub data Date { season: Season, day: Int }

// The date this many days after a first day of summer.
pub fn Date.after(days: Size) -> Date {
  claim result.day == days % 90 + 1
  claim match result.season {
    :summer => days % 360 < 90
    :autumn => 90 <= days % 360 < 180
    :winter => 180 <= days % 360 < 270
    :spring => 270 <= days % 360
  }

  Date { season: Season.all[days / days_per_season % 4], day: days % days_per_season + 1 }
}
