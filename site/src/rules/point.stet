// Places and directions on the sheet. As on a canvas, y points down, so angles run clockwise.
import json { Json }
import math { pi, tau }

pub const sheet_width = 1200.0
pub const sheet_height = 800.0

// Leaves and cones leave this much clear round the edge.
pub const rim = 24.0

pub const up = -pi / 2.0
pub const down = pi / 2.0

pub data Point is Json { x: F64, y: F64 }
pub Point is vector

pub fn Point.new(x: F64, y: F64) -> Point { Point { x, y } }

// A step of length 1 in the direction of `angle`.
pub fn toward(angle: F64) -> Point { Point(angle.cos(), angle.sin()) }

pub fn Point.dot(self, other: Point) -> F64 { @x * other.x + @y * other.y }
pub fn Point.length(self) -> F64 { @dot(self).sqrt() }
pub fn Point.angle(self) -> F64 { @y.atan2(@x) }
pub fn Point.mix(self, other: Point, share: F64) -> Point { self + (other - self) * share }

pub fn Point.distance(self, other: Point) -> F64 {
  (across, along) = (@x - other.x, @y - other.y)
  (across * across + along * along).sqrt()
}

// The direction that's on the right of someone who travels this way.
pub fn Point.turned_right(self) -> Point { Point(-@y, @x) }

// How far the point is from the sheet's nearest edge. It's negative outside the sheet.
pub fn Point.margin(self) -> F64 { min(min(@x, sheet_width - @x), min(@y, sheet_height - @y)) }

pub fn Point.kept_on_sheet(self) -> Point {
  Point(@x.clamp(0.0, sheet_width), @y.clamp(0.0, sheet_height))
}

// The matching place on the other side of the sheet.
pub fn Point.flipped(self) -> Point { Point(sheet_width - @x, @y) }

// It isn't brought back within one turn, or a leaf that's between two angles could swing the long
// way round.
pub fn flipped_angle(angle: F64) -> F64 { pi - angle }

// The shortest turn from one angle to another, which is positive if it's clockwise.
pub fn turn_between(from: F64, to: F64) -> F64 { (to - from + pi).floor_mod(tau) - pi }

expect Point(0.0, -1.0).turned_right() == Point(1.0, 0.0)
expect Point(1190.0, 300.0).margin() == 10.0
expect turn_between(0.1, tau - 0.1).is_near(-0.2, 1e-9)
