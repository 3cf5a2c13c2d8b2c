// How the outdoors looks in each season.
import shading { Rgb, srgb }
import ../rules/season { Season }

// `snow` runs from 0 to 1. `foliage` is the share of the leaves that are on the bough, and
// `blossom` is the share of those that are drawn as petals.
pub data Scenery {
  high_sky: Rgb,
  low_sky: Rgb,
  far_hill: Rgb,
  near_hill: Rgb,
  far_grass: Rgb,
  near_grass: Rgb,
  sunlit_grass: Rgb,
  shaded_leaf: Rgb,
  sunlit_leaf: Rgb,
  foliage: F32 = 1,
  blossom: F32 = 0,
  snow: F32 = 0,
}

const summer = Scenery {
  high_sky: srgb(0x2f7fae),
  low_sky: srgb(0xcfe6dc),
  far_hill: srgb(0x7aa9b4),
  near_hill: srgb(0x2e6a55),
  far_grass: srgb(0x7ba652),
  near_grass: srgb(0x1c5236),
  sunlit_grass: srgb(0x5d9440),
  shaded_leaf: srgb(0x0f3a2a),
  sunlit_leaf: srgb(0x7fae3c),
}

const autumn = Scenery {
  high_sky: srgb(0x56709a),
  low_sky: srgb(0xf2cfa0),
  far_hill: srgb(0xb8967e),
  near_hill: srgb(0x9a4420),
  far_grass: srgb(0xc2a458),
  near_grass: srgb(0x6a5424),
  sunlit_grass: srgb(0xb08c38),
  shaded_leaf: srgb(0x7a1e10),
  sunlit_leaf: srgb(0xf5a028),
  foliage: 0.7,
}

const winter = Scenery {
  high_sky: srgb(0x64748e),
  low_sky: srgb(0xc4ccda),
  far_hill: srgb(0xdce4f0),
  near_hill: srgb(0x8496b0),
  far_grass: srgb(0xf2f6fc),
  near_grass: srgb(0xbccce4),
  sunlit_grass: srgb(0xffffff),
  shaded_leaf: autumn.shaded_leaf,
  sunlit_leaf: autumn.sunlit_leaf,
  foliage: 0,
  snow: 1,
}

const spring = Scenery {
  high_sky: srgb(0x58aee8),
  low_sky: srgb(0xf6e6ee),
  far_hill: srgb(0xa4c8c4),
  near_hill: srgb(0x6cae58),
  far_grass: srgb(0xb4d868),
  near_grass: srgb(0x54a038),
  sunlit_grass: srgb(0xa4d850),
  shaded_leaf: srgb(0x4c9030),
  sunlit_leaf: srgb(0xb8e060),
  blossom: 0.7,
}

pub table of(when: Season) -> Scenery {
  :summer => summer
  :autumn => autumn
  :winter => winter
  :spring => spring
}
