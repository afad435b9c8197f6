// The world as a sheet that's curled up in space. Fully curled it's a globe, and with no curl
// it's the plate carrée.
import vectors { vec2 }
import ../geometry/projection { Point }
import ../geometry/sphere { Place }

// The curls go from 0 to 1. The tilt leans the top toward the reader, and is in radians.
pub data Curl { sideways: F64 = 1.0, upright: F64 = 1.0, tilt: F64 = 0.0 }

// The formulas divide by the curl, and this much looks flat.
const least_curl = 1e-5

// Where a place appears from the front, even if it's behind some other part of the sheet.
pub fn Curl.point(self, place: Place) -> Point {
  (sideways, upright) = (max(@sideways, least_curl), max(@upright, least_curl))
  around = place.longitude.to_radians() * sideways
  over = place.latitude.to_radians() * upright
  radius = 1.0 / sideways - (1.0 - over.cos()) / upright
  depth = 1.0 / sideways - radius * around.cos()
  vec2(radius * around.sin(), over.sin() / upright * @tilt.cos() + depth * @tilt.sin())
}

// How many degrees east or west the sheet goes at this latitude before it turns away.
pub fn Curl.horizon(self, latitude: F64) -> F64 {
  lean = (latitude.to_radians() * @upright).tan() * @tilt.tan()
  (-lean).clamp(-1.0, 1.0).acos().to_degrees() / max(@sideways, least_curl)
}

// The same as `point`, but a place that has turned away is brought back to the horizon.
pub fn Curl.front_point(self, place: Place) -> Point {
  horizon = @horizon(place.latitude)
  @point(Place(place.longitude.clamp(-horizon, horizon), place.latitude))
}
