// Places, distances and areas on a globe. Lengths are in radii of the globe unless they say km.
import math
import vectors { Vec3, vec3 }

// The invented world is the size of the Earth, so that its figures mean something to a reader.
pub const radius_km = 6371.0

// A direction from the globe's center. The y axis points to the North Pole, and z to 0°, 0°.
pub type Vector = Vec3<F64>

// Both are in degrees, and grow to the east and the north.
pub data Place { longitude: F64, latitude: F64 }

pub fn Place.new(longitude: F64, latitude: F64) -> Place { Place { longitude, latitude } }

pub spec fn Place.is_on_map(self) -> Bool { @longitude.abs() <= 180.0 and @latitude.abs() <= 90.0 }

pub fn Place.under(vector: Vector) -> Place {
  from_axis = (vector.x * vector.x + vector.z * vector.z).sqrt()
  Place(vector.x.atan2(vector.z).to_degrees(), vector.y.atan2(from_axis).to_degrees())
}

pub fn Place.vector(self) -> Vector {
  (east, north) = (@longitude.to_radians(), @latitude.to_radians())
  vec3(north.cos() * east.sin(), north.sin(), north.cos() * east.cos())
}

pub fn Place.km_to(self, other: Place) -> F64 {
  angle_between(@vector(), other.vector()) * radius_km
}

// The place that's `share` of the way to `goal` in longitude and in latitude, the short way round.
pub fn Place.toward(self, goal: Place, share: F64) -> Place {
  eastward = wrap_degrees(goal.longitude - @longitude)
  northward = goal.latitude - @latitude
  Place(wrap_degrees(@longitude + eastward * share), @latitude + northward * share)
}

pub fn Place.is_almost(self, other: Place) -> Bool {
  wrap_degrees(other.longitude - @longitude).abs() + (other.latitude - @latitude).abs() < 0.1
}

// The same angle, from -180 to 180. Both of those are left alone, so a slider can rest at either
// end.
pub fn wrap_degrees(degrees: F64) -> F64 {
  if degrees.abs() <= 180.0 { degrees } else { (degrees + 180.0).floor_mod(360.0) - 180.0 }
}

pub fn angle_between(a: Vector, b: Vector) -> F64 { a.cross(b).length().atan2(a.dot(b)) }

// The area inside corners that are joined by shortest routes, and that fit in one hemisphere.
pub fn area_inside(corners: [Vector]) -> F64 {
  var total = 0.0
  for i in 2..corners.size { total += signed_area(corners[0], corners[i - 1], corners[i]) }
  total.abs()
}

// This is Van Oosterom and Strackee's formula for a triangle on a sphere.
fn signed_area(a: Vector, b: Vector, c: Vector) -> F64 {
  2.0 * a.dot(b.cross(c)).atan2(1.0 + a.dot(b) + b.dot(c) + c.dot(a))
}

// The area inside several coasts together, such as a mainland's and its isles'.
pub fn total_area(coasts: [List<Vector>]) -> F64 {
  math.sum_of(coasts, corners => area_inside(corners))
}

// The place that the ground inside those coasts balances on.
pub fn balance_point(coasts: [List<Vector>]) -> Place {
  var total = vec3(0.0, 0.0, 0.0)
  for corners in coasts { total += moment_inside(corners) }
  Place.under(total)
}

// Points to the middle of the ground inside a coast, and is longer the more of that there is.
fn moment_inside(corners: [Vector]) -> Vector {
  var moment = vec3(0.0, 0.0, 0.0)
  for i, from in corners {
    to = corners[(i + 1) % corners.size]
    moment += from.cross(to).normalize_or_zero() * angle_between(from, to)
  }

  // A coast that's drawn clockwise gives the opposite side of the globe.
  moment * moment.dot(corners[0]).sign()
}

pub fn square_km(area: F64) -> F64 { area * radius_km * radius_km }

// A rotation of the globe that carries 0°, 0° to some place.
pub type Frame { east: Vector, north: Vector, up: Vector }

// The one that keeps north pointing north.
pub fn Frame.at(place: Place) -> Frame {
  up = place.vector()
  east = Place(place.longitude + 90.0, 0.0).vector()
  Frame { east, north: up.cross(east), up }
}

// Turns it clockwise about its place, as seen from above.
pub fn Frame.turned(self, degrees: F64) -> Frame {
  (sine, cosine) = (degrees.to_radians().sin(), degrees.to_radians().cos())
  Frame { east: @east * cosine - @north * sine, north: @north * cosine + @east * sine, up: @up }
}

pub fn Frame.to_world(self, local: Vector) -> Vector {
  @east * local.x + @north * local.y + @up * local.z
}

pub fn Frame.to_local(self, world: Vector) -> Vector {
  vec3(world.dot(@east), world.dot(@north), world.dot(@up))
}

pub fn Frame.local_place(self, place: Place) -> Place { Place.under(@to_local(place.vector())) }

pub fn Frame.all_to_local(self, world: [Vector]) -> List<Vector> {
  world.map(each => @to_local(each))
}

// Where to put a frame so that `local` lands on `goal`, or as near as it can while north stays up.
// If `local` is past a pole with the frame at `from`, it stays that way round for as long as it
// can.
pub fn center_to_put(local: Vector, goal: Place, from: Place) -> Place {
  height = (goal.vector().y / local.y.hypot(local.z)).clamp(-1.0, 1.0).asin().to_degrees()
  lead = local.y.atan2(local.z).to_degrees()
  beyond = 180.0.copysign(height) - height - lead
  stays_past = (from.latitude + lead).abs() > 90.001 and beyond.abs() <= 90.0 + pole_slack
  latitude = (if stays_past { beyond } else { height - lead }).clamp(-90.0, 90.0)
  landing = Place.under(Frame.at(Place(0.0, latitude)).to_world(local))
  Place(goal.longitude - landing.longitude, latitude)
}

// A frame that's on a pole stays there until it's pulled this many degrees past, and only then
// swings round. Otherwise the shake of a hand would do that.
const pole_slack = 1.0
