// The ports that a string can be tied to. Each is on one of the headlands in world/lands.stet.
import ../geometry/sphere { Place }

pub table Port | title: Str     | longitude: F64 | latitude: F64 {
  amberton     | "Amberton"     | 80.0           | 32.0
  cape_sorrow  | "Cape Sorrow"  | -42.0          | -47.0
  frostwick    | "Frostwick"    | 42.0           | 59.0
  kestrel_bay  | "Kestrel Bay"  | -66.0          | 44.0
  lantern_quay | "Lantern Quay" | 126.0          | 42.0
  pearlmouth   | "Pearlmouth"   | 122.0          | -38.0
  port_noon    | "Port Noon"    | -74.0          | 0.0
  saffron      | "Saffron"      | 12.0           | 0.0
  sunset_sound | "Sunset Sound" | -134.0         | 26.0
}

pub fn Port.place(self) -> Place { Place(@longitude, @latitude) }

pub fn port_at(place: Place) -> Port? { Port.all.first_where(port => port.place() == place) }

const mooring_km = 650.0

// Every map shows this far north and south, so an end of the string is never out of sight.
pub const furthest_latitude = 85.0

// 180° is on both sides of a map, so a pin stops this many degrees short, on a side of its own.
pub const short_of_180 = 0.001
const furthest_longitude = 180.0 - short_of_180

// The nearest place that can hold a pin.
pub fn within_bounds(place: Place) -> Place {
  Place(
    sphere.wrap_degrees(place.longitude).clamp(-furthest_longitude, furthest_longitude),
    place.latitude.clamp(-furthest_latitude, furthest_latitude),
  )
}

// Where an end of the string comes to rest if it's dropped here. A port that's near catches it.
pub fn moor(dropped: Place) -> Place {
  place = within_bounds(dropped)
  Port.all.first_where(port => port.place().km_to(place) < mooring_km)?.place() else place
}

expect moor(Place(-134.0 + 362.0, 27.0)) == Port.sunset_sound.place()
expect moor(Place(200.0, -90.0)) == Place(-160.0, -85.0)
