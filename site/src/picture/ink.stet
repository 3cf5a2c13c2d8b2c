// What all of the shaders share.
import shading { Rgb, Rgba, Vec2, noise, saturate, vec2 }

// `pixel` is the width of one of the picture's pixels, in the scene's units.
pub data Ink { pixel: F32, seconds: F32 }

// How much of a pixel a shape covers, given how far outside the shape the pixel is.
pub fn Ink.cover(self, outside: F32) -> F32 { saturate(0.5 - outside / @pixel) }

// For drawing something in its own units, when it's shown at this scale.
pub fn Ink.scaled(self, scale: F32) -> Ink { Ink { ..self, pixel: @pixel / scale } }

// Paints a color over a premultiplied one.
pub fn over(below: Rgba, color: Rgb, alpha: F32) -> Rgba { below.mix(color.opaque(), alpha) }

// Roughly how far outside an oval a point is, measured from the oval's center.
pub fn oval(at: Vec2, radii: Vec2) -> F32 { ((at / radii).length() - 1) * min(radii.x, radii.y) }

// How far a point is from a line that has two ends.
pub fn line(at: Vec2, from: Vec2, to: Vec2) -> F32 {
  along = saturate((at - from).dot(to - from) / max((to - from).length_squared(), 1e-6))
  (at - from.mix(to, along)).length()
}

// Noise with detail at three scales, each turned so that their grids don't line up.
pub fn billow(at: Vec2) -> F32 {
  noise(at) * 0.57
    + noise(at.rotate(vec2(1.7, 1.2))) * 0.29
    + noise(at.rotate(vec2(1.5, 4.4))) * 0.14
}
