// A place on the map and a direction. The map's y runs down.
import shading { Quad, Vec2, vec2 }

// `facing` has a length of 1.
pub data Pose { at: Vec2, facing: Vec2 = vec2(1, 0) }

// The middle of a line, facing along it.
pub fn Pose.between(from: Vec2, to: Vec2) -> Pose {
  Pose { at: from.mix(to, 0.5), facing: (to - from).normalize() else vec2(1, 0) }
}

pub fn Pose.right(self) -> Vec2 { vec2(-@facing.y, @facing.x) }

pub fn Pose.moved(self, ahead: F32, right: F32) -> Pose {
  Pose { ..self, at: @at + @facing * ahead + @right() * right }
}

pub fn Pose.reversed(self) -> Pose { Pose { ..self, facing: @facing * -1 } }

pub fn Pose.turned_right(self) -> Pose { Pose { ..self, facing: @right() } }

pub fn Pose.mix(self, other: Pose, share: F32) -> Pose {
  facing = @facing.mix(other.facing, share).normalize() else other.facing
  Pose { at: @at.mix(other.at, share), facing }
}

// How far a point is ahead of this pose, and how far to its right.
pub fn Pose.offset_of(self, point: Vec2) -> Vec2 {
  vec2((point - @at).dot(@facing), (point - @at).dot(@right()))
}

// The rectangle around this pose, whose length and width are given.
pub fn Pose.quad(self, size: Vec2) -> Quad {
  Quad { center: @at, across: @facing * (size.x / 2), down: @right() * (size.y / 2) }
}
