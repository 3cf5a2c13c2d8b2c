// A piece that the viewer has lifted out of the comb. It appears to turn smoothly, but its cells
// really move in sixths of a turn, so the bees always have a whole comb and never have to stop.
import math { tau }
import shading { Vec2, abs, direction, exp, mix, round }
import ./places { center_of }
import ./rules/piece { Piece }

pub const sixth: F32 = tau / 6

// Angles are clockwise, in radians. `angle` eases toward `wanted_angle`, and the cells have been
// moved by `sixths`. `lift` is 0 when the piece is in the comb, and 1 when it's right out.
pub type Cut {
  pub readonly piece: Piece,
  pub readonly lift: F32 = 0,
  pub readonly is_held: Bool = true,
  angle: F32 = 0,
  wanted_angle: F32 = 0,
  sixths: Int = 0,
}

pub fn Cut.new(part: Piece) -> Cut { Cut { piece: part } }

pub fn Cut.center(self) -> Vec2 { center_of(@piece.center) }

pub fn Cut.covers(self, at: Vec2) -> Bool { (at - @center()).length() <= F32(@piece.radius) + 0.5 }

// Turns the piece as a finger would. One that's near the center has little leverage.
pub fn Cut.drag(edit self, from: Vec2, to: Vec2) {
  (start, end) = (from - @center(), to - @center())
  leverage = min(min(start.length(), end.length()) / 2, 1)
  @wanted_angle += start.cross(end).atan2(start.dot(end)) * leverage
}

// Lets the piece settle back in, at the nearest angle where it fits, after any further turning.
pub fn Cut.put_back(edit self, more_sixths: Int) {
  if not @is_held { return }
  @wanted_angle = (round(@wanted_angle / sixth) + F32(more_sixths)) * sixth
  @is_held = false
}

// Returns how many sixths of a turn the cells now have to be moved, clockwise.
pub fn Cut.advance(edit self, seconds: F32) -> Int {
  @angle = mix(@wanted_angle, @angle, exp(seconds * (if @is_held { -20 } else { -5 })))
  is_up = @is_held or abs(@wanted_angle - @angle) > 0.02
  @lift = shading.saturate(@lift + seconds * (if is_up { 5 } else { -3 }))
  before = replace(edit @sixths, round(@angle / sixth).to_int_clamped())
  (@sixths - before).floor_mod(6)
}

pub fn Cut.is_back(self) -> Bool {
  not @is_held and @lift == 0 and abs(@wanted_angle - @angle) <= 0.02
}

// How much further the piece appears to have turned than its cells have.
pub fn Cut.twist(self) -> Vec2 { direction(@angle - F32(@sixths) * sixth) }

// Where something on the piece appears to be.
pub fn Cut.carry(self, at: Vec2) -> Vec2 {
  @center() + (at - @center()).rotate(@twist()) - shading.vec2(0.5, 0.9) * @lift
}
