// Where a bee appears to be. She really jumps from cell to cell at each tick, and her figure glides
// along just behind her.
import math { tau }
import shading { Vec2, direction }
import ./bees/walker { Walker }
import ./places { center_of }

// `lift` is 0 on the comb and 1 in the air.
pub data Pose { at: Vec2, facing: Vec2, lift: F32 = 0 }

fn Pose.mix(self, other: Pose, amount: F32) -> Pose {
  Pose {
    at: @at.mix(other.at, amount),
    facing: @facing.rotate(
      direction(@facing.cross(other.facing).atan2(@facing.dot(other.facing)) * amount)
    ).normalize_or_zero(),
    lift: shading.mix(@lift, other.lift, amount),
  }
}

pub fn Pose.is_flying(self) -> Bool { @lift > 0.3 }

fn Pose.turned(self, center: Vec2, angle: F32) -> Pose {
  turn = direction(angle)
  Pose { ..self, at: center + (@at - center).rotate(turn), facing: @facing.rotate(turn) }
}

fn standing(body: Walker) -> Pose {
  Pose { at: center_of(body.at), facing: direction(F32(body.heading) * tau / 6) }
}

// Her poses at the last two ticks.
pub type Figure { before: Pose, after: Pose }

pub fn Figure.new(body: Walker) -> Figure {
  Figure { before: standing(body), after: standing(body) }
}

pub fn Figure.follow(edit self, body: Walker, flying_at: Vec2? = none) {
  target = if flying_at is some(at) {
    way = at - @after.at
    Pose { at, facing: if way.length() > 0.1 { way } else { @after.facing }, lift: 1 }
  } else {
    standing(body)
  }

  (@before, @after) = (@after, @after.mix(target, 0.4))
}

pub fn Figure.pose(self, between_ticks: F64) -> Pose { @before.mix(@after, F32(between_ticks)) }

pub fn Figure.turn(edit self, center: Vec2, angle: F32) {
  (@before, @after) = (@before.turned(center, angle), @after.turned(center, angle))
}
