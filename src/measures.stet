// The distances and angles by which plans are checked, aligned and matched, and pins are carried.
import ./geometry { Ruler }

// Lines that are this close, in millimetres, are in the same place.
pub const tolerance: F64 = 20

// A wall that's any further from an old one, in millimetres, is taken for a new feature.
pub const max_wall_move: F64 = 500

// The sine of 10 degrees, rounded up.
const max_tilt: F64 = 0.174

// To within 10 degrees, whichever end each is drawn from.
pub fn lie_same_way(a: Ruler, b: Ruler) -> Bool { a.direction.cross(b.direction).abs() <= max_tilt }

// It's measured from the longer one's line, which rounding has bent the least.
pub fn are_in_line(a: Ruler, b: Ruler, slack: F64 = tolerance) -> Bool {
  (long, short) = if a.length >= b.length { (a, b) } else { (b, a) }
  lie_same_way(long, short)
    and long.across(short.start).abs() <= slack
    and long.across(short.end()).abs() <= slack
}
