// The path that one turn of the wire takes.
import ./geometry { Point, Segment, is_aligned }

// The wire visits the corners in order, and goes from the last one back to the first.
pub data Circuit { corners: List<Point> }
  where corners.size >= 4,
    every at in 0..corners.size { is_aligned(corners[at], corners[after(at, corners.size)]) }

// Returns the next position in a ring.
fn after(at: Size, size: Size) -> Int {
  if at + 1 < size { at + 1 } else { 0 }
}

pub fn Circuit.segments(self) -> List<Segment> {
  // Rule 1: each segment starts where the one before it ended, and the last one closes the circuit.
  claim result.size == @corners.size
  claim every at in 0..result.size { result[at].from == @corners[at] }
  claim every at in 1..result.size { result[at - 1].to == result[at].from }
  claim result[result.size - 1].to == result[0].from

  List.filled_by(@corners.size, at => Segment {
    from: @corners[at],
    to: @corners[after(at, @corners.size)],
  })
}

// The length of one turn, in millimeters.
pub fn Circuit.length(self) -> Int { @segments().sum(segment => segment.length()) }
