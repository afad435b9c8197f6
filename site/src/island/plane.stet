// The flat geometry of the drawing board. It's all in whole numbers, so it's exact.
import json { Json }

pub const board_size = 600

pub type Coordinate = Int where 0 <= it <= board_size

// A spot on the board, from its top left corner.
pub data Dot { x: Coordinate, y: Coordinate }
pub Dot is Json

// Two sides of the closed coast that meet and aren't neighbors, by the corners that they start
// from.
pub fn first_crossing(dots: [Dot]) -> (Int, Int)? {
  for later in 2..dots.size {
    next = (later + 1) % dots.size
    for earlier in 0..later - 1 {
      if earlier == next { continue }
      if sides_meet(dots[earlier], dots[earlier + 1], dots[later], dots[next]) {
        return (earlier, later)
      }
    }
  }

  none
}

// Whether the side from `a` to `b` crosses or touches the side from `c` to `d`.
fn sides_meet(a: Dot, b: Dot, c: Dot, d: Dot) -> Bool {
  overlap(a.x, b.x, c.x, d.x)
    and overlap(a.y, b.y, c.y, d.y)
    and twice_area(a, b, c) * twice_area(a, b, d) <= 0
    and twice_area(c, d, a) * twice_area(c, d, b) <= 0
}

fn overlap(a: Int, b: Int, c: Int, d: Int) -> Bool {
  min(a, b) <= max(c, d) and min(c, d) <= max(a, b)
}

// Twice the triangle's area. Its sign says which side of the line from `a` to `b` has `c`.
pub fn twice_area(a: Dot, b: Dot, c: Dot) -> Int {
  (b.x - a.x) * (c.y - a.y) - (b.y - a.y) * (c.x - a.x)
}

pub fn dots_at(pairs: [(Coordinate, Coordinate)]) -> List<Dot> {
  pairs.map(((x, y)) => Dot { x, y })
}
