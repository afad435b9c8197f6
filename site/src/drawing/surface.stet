// What the world is drawn on.
import ../geometry/projection { Point, Projection }
import ../geometry/sphere { Place }

pub type Surface = | flat(Projection)

pub fn Surface.shows(self, place: Place) -> Bool {
  match self {
    :flat(map) => place.latitude.abs() <= map.top_latitude()
  }
}

// A place that doesn't show is pressed against the rim, which trims any shape that it's part of.
pub fn Surface.point(self, place: Place) -> Point {
  match self {
    :flat(map) => trimmed_point(map, place)
  }
}

fn trimmed_point(map: Projection, place: Place) -> Point {
  top = map.top_latitude()
  map.point(Place(place.longitude, place.latitude.clamp(-top, top)))
}
