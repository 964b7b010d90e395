// The magnetic field of a wire on the floor. Only its vertical part counts, since the coil in a
// hearing aid stands upright.
import math { pi }
import ./geometry { Millimeters, Point, Segment, meters }

// An ear is never on the floor, where the field of a thin wire has no limit.
pub type Height = Millimeters where it >= 100

pub data Ear { over: Point, height: Height }

// The Biot-Savart law for a straight wire, in A/m for each ampere. Upward is positive.
fn segment_field(segment: Segment, ear: Ear) -> F64 {
  from_x = meters(segment.from.x - ear.over.x)
  from_y = meters(segment.from.y - ear.over.y)
  to_x = meters(segment.to.x - ear.over.x)
  to_y = meters(segment.to.y - ear.over.y)
  height_squared = meters(ear.height) * meters(ear.height)

  from_distance = (from_x * from_x + from_y * from_y + height_squared).sqrt()
  to_distance = (to_x * to_x + to_y * to_y + height_squared).sqrt()
  product = from_distance * to_distance
  cross = from_x * to_y - from_y * to_x
  dot = from_x * to_x + from_y * to_y + height_squared
  cross * (from_distance + to_distance) / (4.0 * pi * product * (product + dot))
}

// Returns the field of one turn that carries one ampere, in A/m. Upward is positive.
pub fn vertical_field(segments: [Segment], ear: Ear) -> F64 {
  segments.sum(segment => segment_field(segment, ear))
}
