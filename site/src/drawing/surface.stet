// What the world is drawn on: a map, a globe, or something on its way from one to another.
import math { pi }
import vectors { vec2 }
import ../geometry/projection { Point, Projection }
import ../geometry/sphere { Place }
import ./curl { Curl }

pub type Surface =
  | flat(Projection)
  | curled(Curl)
  | between(from: Projection, to: Projection, share: F64)

pub const globe = Surface.curled(Curl {})

pub fn Surface.shows(self, place: Place) -> Bool {
  match self {
    :flat(map) => place.latitude.abs() <= map.top_latitude()
    :curled(sheet) => place.longitude.abs() < sheet.horizon(place.latitude)
    :between(_, _, _) => true
  }
}

// A place that doesn't show is pressed against the rim, which trims any shape that it's part of.
pub fn Surface.point(self, place: Place) -> Point {
  match self {
    :flat(map) => trimmed_point(map, place)
    :curled(sheet) => sheet.front_point(place)
    // Sliding straight to the polar map would fold the world over itself.
    :between(from, :polar, share) => fanned(blend(from, :plate_carree, share, place), share)
    :between(from, to, share) => blend(from, to, share, place)
  }
}

fn trimmed_point(map: Projection, place: Place) -> Point {
  top = map.top_latitude()
  map.point(Place(place.longitude, place.latitude.clamp(-top, top)))
}

fn blend(from: Projection, to: Projection, share: F64, place: Place) -> Point {
  trimmed_point(from, place).mix(trimmed_point(to, place), share)
}

// Opens a map like a fan. When it's fully open, the top edge has shrunk to the center.
fn fanned(point: Point, share: F64) -> Point {
  opening = max(share, 1e-5)
  inner_radius = 1.0 / opening - 1.0
  hinge = inner_radius + pi / 2.0 * (1.0 - share)
  (radius, angle) = (inner_radius + pi / 2.0 - point.y, point.x * opening)
  vec2(radius * angle.sin(), hinge - radius * angle.cos())
}
