// The light and shade on the comb as a whole.
import shading { Rgb, Rgba, Vec2, black, noise, rgb, sin, smoothstep, srgb, vec2 }
import ./ink { Ink, over }

pub const sunward = vec2(-0.6, -0.8)

const old_wax = srgb(0x68380c)

// Sunlight through moving leaves, which fades where the comb curves away at its edge. Thick honey
// lets the red through, so the shade is amber.
pub fn dapple(at: Vec2, seconds: F32) -> Rgb {
  sway = vec2(sin(seconds * 0.4), sin(seconds * 0.31)) * 0.2
  edge = smoothstep(-9, 3, beyond_edge(at - sunward * 2.5))
  light = noise(at * 0.09 + sway) * 0.35 + smoothstep(-4, 12, at.y) * 0.65 - edge * 0.6
  rgb(0.5, 0.28, 0.2).mix(rgb(1.12, 1.2, 1.2), max(light, 0))
}

// Roughly how far a place is outside the comb.
fn beyond_edge(at: Vec2) -> F32 {
  stretched = (at - vec2(0, 22.5)).abs() / vec2(39.5, if at.y > 22.5 { 39.4 } else { 36.4 }) + 1e-4
  ((stretched.x.pow(2.3) + stretched.y.pow(2.3)).pow(1 / 2.3) - 1) * 39.5
}

// What's behind the cells: the comb's shadow, and the side of its thick slab of wax.
pub fn backing(at: Vec2, pen: Ink) -> Rgba {
  shadow = smoothstep(7, -4, beyond_edge(at - vec2(1.5, 4))) * smoothstep(28, 44, at.y)
  over(black.with_alpha(shadow * 0.8), old_wax, pen.cover(beyond_slab(at)))
}

// Roughly how far a place is outside that slab.
pub fn beyond_slab(at: Vec2) -> F32 { max(beyond_edge(at + sunward * 0.5) - 0.7, -at.y - 2) }

pub fn shadow_of_piece(from_center: Vec2, radius: F32, lift: F32) -> Rgba {
  outside = (from_center + sunward * lift).length() - radius
  black.with_alpha(smoothstep(4, 0, outside) * lift * 0.93)
}
