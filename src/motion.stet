// How a whole drawing is turned and shifted from one revision to the next.
import vectors { vec2 }
import ./geometry { Ruler, Segment, Vector, left_of, whole }

pub const billion = 1_000_000_000
pub type Billionths = Int where -billion <= it <= billion

// A rotation about the origin. It's in whole numbers so that claims about it can be exact.
pub data Turn { cos: Billionths, sin: Billionths }

// A turn, and then a shift in millimetres. It never mirrors, so left stays left.
pub data Motion { turn: Turn, shift_x: Int, shift_y: Int }

pub const no_motion = Motion { turn: Turn { cos: billion, sin: 0 }, shift_x: 0, shift_y: 0 }

// Both directions are of length 1.
pub fn Turn.between(from: Vector, to: Vector) -> Turn {
  Turn { cos: whole(from.dot(to) * F64(billion)), sin: whole(from.cross(to) * F64(billion)) }
}

pub fn Turn.apply(self, vector: Vector) -> Vector {
  vector * (F64(@cos) / F64(billion)) + left_of(vector) * (F64(@sin) / F64(billion))
}

pub fn Motion.shift(self) -> Vector { vec2(F64(@shift_x), F64(@shift_y)) }
pub fn Motion.apply(self, vector: Vector) -> Vector { @turn.apply(vector) + @shift() }

pub fn Motion.ruler(self, segment: Segment) -> Ruler {
  Ruler { start, direction, length } = segment.ruler()
  Ruler { start: @apply(start), direction: @turn.apply(direction), length }
}

// Takes a segment of the new plan back to the old one's coordinates.
pub fn Motion.undo(self, segment: Segment) -> Ruler {
  Ruler { start, direction, length } = segment.ruler()
  back = Turn { cos: @turn.cos, sin: -@turn.sin }
  Ruler { start: back.apply(start - @shift()), direction: back.apply(direction), length }
}
