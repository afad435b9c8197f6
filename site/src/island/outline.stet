// An island's shape, apart from where it is. It's either drawn, or lifted from one of the lands.
//
// A drawing is on a square board that lies against the globe, and is cast onto the globe from the
// center. A straight line on the board is then a shortest route on the globe, so a coast that
// doesn't cross itself on one doesn't on the other.
import json { Json }
import vectors { vec3 }
import ../geometry/sphere { Frame, Place, Vector }

pub const board_size = 600

// The scale at the middle of the board.
pub const km_per_unit = 8.0

// A smaller island would be a speck on a world map.
pub const least_square_km = 100_000

pub type Coordinate = Int where 0 <= it <= board_size

// A spot on the board, from its top left corner.
pub data Dot { x: Coordinate, y: Coordinate }
pub Dot is Json

pub type Flaw = too_few_corners | crosses_itself | too_small

pub type Outline {
  // The corners of the mainland, and then those of each isle. Together they balance on 0°, 0°.
  pub readonly coasts: List<List<Vector>>,
  // The area on the globe.
  pub readonly area: F64,
  // Where a land was lifted from. A drawing has no place of its own.
  pub readonly origin: Place? = none,
}
  claim @coasts.size >= 1
  claim every coast in @coasts { coast.size >= 3 }

pub fn Outline.new(dots: [Dot]) -> Outline {
  claim if succeeds { result.corner_count() == dots.size }

  if dots.size < 3 { fail Flaw.too_few_corners }
  if first_crossing(dots) is not none { fail Flaw.crosses_itself }
  corners = dots.map(on_globe)
  area = sphere.area_inside(corners)
  if sphere.square_km(area) < F64(least_square_km) { fail Flaw.too_small }
  frame = Frame.at(sphere.balance_point([corners]))
  Outline { coasts: [frame.all_to_local(corners)], area }
}

// A land's coasts are taken as they are, since the board's limits don't apply.
pub fn Outline.lifted(coasts: [List<Vector>]) -> Outline {
  require coasts.size >= 1, coasts.all(coast => coast.size >= 3)

  origin = sphere.balance_point(coasts)
  frame = Frame.at(origin)
  Outline {
    coasts: coasts.map(corners => frame.all_to_local(corners)),
    area: sphere.total_area(coasts),
    origin,
  }
}

pub fn Outline.corner_count(self) -> Int { @coasts.sum(coast => coast.size) }

fn on_globe(dot: Dot) -> Vector {
  (right, up) = (F64(dot.x - board_size / 2), F64(board_size / 2 - dot.y))
  vec3(right * km_per_unit, up * km_per_unit, sphere.radius_km).normalize_or_zero()
}

// Two sides of the closed coast that meet and aren't neighbors, by the corners that they start
// from.
pub fn first_crossing(dots: [Dot]) -> (Int, Int)? {
  for later in 2..dots.size {
    next = (later + 1) % dots.size
    for earlier in 0..later - 1 {
      if earlier == next { continue }
      if sides_meet(dots[earlier], dots[earlier + 1], dots[later], dots[next]) {
        return (earlier, later)
      }
    }
  }

  none
}

// Whether the side from `a` to `b` crosses or touches the side from `c` to `d`.
pub fn sides_meet(a: Dot, b: Dot, c: Dot, d: Dot) -> Bool {
  overlap(a.x, b.x, c.x, d.x)
    and overlap(a.y, b.y, c.y, d.y)
    and turn(a, b, c) * turn(a, b, d) <= 0
    and turn(c, d, a) * turn(c, d, b) <= 0
}

fn overlap(a: Int, b: Int, c: Int, d: Int) -> Bool {
  min(a, b) <= max(c, d) and min(c, d) <= max(a, b)
}

// Twice the triangle's area. Its sign says which side of the line from `a` to `b` has `c`.
pub fn turn(a: Dot, b: Dot, c: Dot) -> Int { (b.x - a.x) * (c.y - a.y) - (b.y - a.y) * (c.x - a.x) }

pub fn dots_at(pairs: [(Coordinate, Coordinate)]) -> List<Dot> {
  pairs.map(((x, y)) => Dot { x, y })
}
