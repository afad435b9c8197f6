// Six ways to flatten the globe. All of them start from a globe of radius 1, so areas on
// different maps can be compared with each other, and with true areas.
import math { pi }
import vectors { Vec2, vec2 }
import ./sphere { Place }

// A position on a flat map, from its center, with y pointing up.
pub type Point = Vec2<F64>

// No flat map can keep both areas and angles, so there's no case for that.
pub table Promise | label: Str {
  areas           | "Keeps areas"
  angles          | "Keeps angles"
  neither         | "Keeps neither"
}

// The page takes every label from `keeps`, and the tests measure that against the formulas.
pub table Projection | title: Str          | keeps: Promise {
  plate_carree       | "Plate carrée"      | :neither
  mercator           | "Mercator"          | :angles
  gall_peters        | "Gall–Peters"       | :areas
  mollweide          | "Mollweide"         | :areas
  winkel_tripel      | "Winkel tripel"     | :neither
  polar              | "Polar equidistant" | :neither
}

const root_two = 2.0.sqrt()

// Mercator's poles are infinitely far away, so its formula stops about ten meters short of them.
const almost_pole = 89.9999

pub fn Projection.point(self, place: Place) -> Point {
  (east, north) = (place.longitude.to_radians(), place.latitude.to_radians())
  match self {
    :plate_carree => vec2(east, north)
    :mercator => vec2(east, mercator_height(place.latitude))
    :gall_peters => vec2(east / root_two, north.sin() * root_two)
    :mollweide => mollweide(east, north)
    :winkel_tripel => winkel_tripel(east, north)
    :polar => vec2(east.sin(), -east.cos()) * (pi / 2.0 - north)
  }
}

fn mercator_height(latitude: F64) -> F64 {
  latitude.clamp(-almost_pole, almost_pole).to_radians().tan().asinh()
}

fn mollweide(east: F64, north: F64) -> Point {
  half_angle = segment_angle(pi * (1.0 - north.abs().sin())) / 2.0
  vec2(2.0 / pi * east * half_angle.sin(), half_angle.cos().copysign(north)) * root_two
}

// Solves `angle - sin(angle) = area`. Newton's method divides by nearly zero at the poles, but
// the series that gives its first guess is already exact there.
fn segment_angle(area: F64) -> F64 {
  guess = (6.0 * area).cbrt()
  var angle = guess * (1.0 + guess * guess / 60.0)
  if angle < 0.01 { return angle }
  for _ in 0..3 { angle -= (angle - angle.sin() - area) / (1.0 - angle.cos()) }
  angle
}

// This is the mean of Aitoff's projection and a rectangular one.
fn winkel_tripel(east: F64, north: F64) -> Point {
  from_center = (north.cos() * (east / 2.0).cos()).acos()
  spread = if from_center < 1e-9 { 1.0 } else { from_center / from_center.sin() }
  aitoff = vec2(2.0 * north.cos() * (east / 2.0).sin(), north.sin()) * spread
  aitoff.mix(vec2(east * 2.0 / pi, north), 0.5)
}

// How far north and south the printed map goes. Mercator is cut off where it becomes square.
pub fn Projection.top_latitude(self) -> F64 {
  if self == :mercator { 85.05113 } else { 90.0 }
}

// Half of the map's width and half of its height.
pub fn Projection.reach(self) -> Point {
  if self == :polar { return vec2(pi, pi) }
  vec2(@point(Place(180.0, 0.0)).x, @point(Place(0.0, @top_latitude())).y)
}

// The place that's drawn at a point. Past the map's sides, the longitude carries on for a while
// beyond 180°, so that something can be dragged over the edge.
pub fn Projection.place(self, point: Point) -> Place {
  (x, y) = (point.x, point.y)
  match self {
    :plate_carree => from_radians(x, y)
    :mercator => from_radians(x, y.sinh().atan())
    :gall_peters => from_radians(x * root_two, (y / root_two).clamp(-1.0, 1.0).asin())
    :mollweide => mollweide_place(point)
    :winkel_tripel => @search_for(vec2(x, y.clamp(-pi / 2.0, pi / 2.0)))
    :polar => from_radians(x.atan2(-y), pi / 2.0 - point.length())
  }
}

// Whether the point is on the printed map.
pub fn Projection.has(self, point: Point) -> Bool {
  place = @place(point)
  is_printed = place.longitude.abs() <= 180.0 and place.latitude.abs() <= @top_latitude()
  is_printed and (@point(place) - point).length() < 0.001
}

fn from_radians(east: F64, north: F64) -> Place {
  Place(east.to_degrees().clamp(-240.0, 240.0), north.to_degrees().clamp(-90.0, 90.0))
}

fn mollweide_place(point: Point) -> Place {
  angle = (point.y / root_two).clamp(-1.0, 1.0).asin()
  height = (2.0 * angle + (2.0 * angle).sin()) / pi
  from_radians(pi * point.x / (2.0 * root_two * angle.cos()), height.clamp(-1.0, 1.0).asin())
}

// Newton's method, for a projection that has no formula to undo it.
fn Projection.search_for(self, point: Point) -> Place {
  var place = from_radians(point.x, point.y)
  for _ in 0..8 {
    miss = point - @point(place)
    (east, north) = @slopes(place)
    step = vec2(miss.cross(north), east.cross(miss)) / east.cross(north)
    place =
      from_radians(place.longitude.to_radians() + step.x, place.latitude.to_radians() + step.y)
  }

  place
}

// How the point moves for each radian of longitude, and for each radian of latitude.
fn Projection.slopes(self, place: Place) -> (Point, Point) {
  (longitude, latitude, nudge) = (place.longitude, place.latitude, 4e-5)
  east = @point(Place(longitude + nudge, latitude)) - @point(Place(longitude - nudge, latitude))
  north = @point(Place(longitude, latitude + nudge)) - @point(Place(longitude, latitude - nudge))
  span = (2.0 * nudge).to_radians()
  (east / span, north / span)
}

// What the map makes of two equal short steps on the ground, one to the east and one to the north.
fn Projection.ground_steps(self, place: Place) -> (Point, Point) {
  // A pole has no east, so measure just beside it.
  latitude = place.latitude.clamp(-89.99, 89.99)
  (east, north) = @slopes(Place { ..place, latitude })
  (east / latitude.to_radians().cos(), north)
}

// The most that any angle at this place is changed by the map, in degrees. This is Tissot's
// measure.
pub fn Projection.angle_error(self, place: Place) -> F64 {
  (east, north) = @ground_steps(place)
  skew = (north - east.perpendicular()).length() / (north + east.perpendicular()).length()
  2.0 * min(skew, 1.0).asin().to_degrees()
}
