// The supports that vines climb.
import json { Json }
import ./path
import ./point { Point, toward }

// A wire is a row of evenly spaced points, which are called its beads.
pub data Wire is Json { beads: List<Point> }

pub fn Wire.along(points: [Point]) -> Wire { Wire { beads: path.evened(points) } }

pub fn Wire.flipped(self) -> Wire { Wire { beads: @beads.map(bead => bead.flipped()) } }

// Which way the wire runs at a bead. It looks a little to each side, so that a vine rounds a
// corner smoothly.
pub fn Wire.direction_at(self, bead: Int) -> Point {
  require 0 <= bead < @beads.size

  toward((@beads[min(bead + 2, @beads.size - 1)] - @beads[max(bead - 2, 0)]).angle())
}
