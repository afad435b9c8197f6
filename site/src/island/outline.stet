// An island's shape, apart from where it is. It's either drawn, or lifted from one of the lands.
//
// A drawing is on a square board that lies against the globe, and is cast onto the globe from the
// center. A straight line on the board is then a shortest route on the globe, so a coast that
// doesn't cross itself on one doesn't on the other.
import vectors { vec3 }
import ../geometry/sphere { Frame, Place, Vector }
import ./plane { Dot, board_size }

// The scale at the middle of the board.
pub const km_per_unit = 8.0

// A smaller island would be a speck on a world map.
pub const least_square_km = 100_000

pub type Flaw = too_few_corners | crosses_itself | too_small

pub type Outline {
  // The corners of the mainland, and then those of each isle. Together they balance on 0°, 0°.
  pub readonly coasts: List<List<Vector>>,
  // The area on the globe.
  pub readonly area: F64,
  // Where a land was lifted from. A drawing has no place of its own.
  pub readonly origin: Place? = none,
}
  claim @coasts.size >= 1
  claim every coast in @coasts { coast.size >= 3 }

pub fn Outline.new(dots: [Dot]) -> Outline {
  claim if succeeds { result.corner_count() == dots.size }

  if dots.size < 3 { fail Flaw.too_few_corners }
  if plane.first_crossing(dots) is not none { fail Flaw.crosses_itself }
  corners = dots.map(on_globe)
  area = sphere.area_inside(corners)
  if sphere.square_km(area) < F64(least_square_km) { fail Flaw.too_small }
  frame = Frame.at(sphere.balance_point([corners]))
  Outline { coasts: [frame.all_to_local(corners)], area }
}

// A land's coasts are taken as they are, since the board's limits don't apply.
pub fn Outline.lifted(coasts: [List<Vector>]) -> Outline {
  require coasts.size >= 1, coasts.all(coast => coast.size >= 3)

  origin = sphere.balance_point(coasts)
  frame = Frame.at(origin)
  Outline {
    coasts: coasts.map(corners => frame.all_to_local(corners)),
    area: sphere.total_area(coasts),
    origin,
  }
}

pub fn Outline.corner_count(self) -> Int { @coasts.sum(coast => coast.size) }

fn on_globe(dot: Dot) -> Vector {
  (right, up) = (F64(dot.x - board_size / 2), F64(board_size / 2 - dot.y))
  vec3(right * km_per_unit, up * km_per_unit, sphere.radius_km).normalize_or_zero()
}
