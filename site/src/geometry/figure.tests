import math { pi }
import ./samples { AnyPlace }

const fine = seam.degree / 4

fn corners_at(places: [(F64, F64)]) -> List<Vector> {
  places.map(((longitude, latitude)) => Place(longitude, latitude).vector())
}

test "a line between two places at 45° north swings up to 54.7°" {
  [piece] = line(corners_at([(-45.0, 45.0), (45.0, 45.0)])).lines else panic("it was split")
  top = places_along(piece).max_by(place => place.latitude) else panic("it's empty")
  expect top.km_to(Place(0.0, 54.7356)) < 0.1
}

test "every mark of a line is on the shortest route" (from: AnyPlace, east: i8, north: i8) {
  start = from.place()
  end = sphere.Frame.at(start).to_world(Place(F64(east), F64(north) / 2.0).vector())
  goal = Place.under(end)
  for piece in line([start.vector(), end]).lines {
    for place in places_along(piece) {
      expect (start.km_to(place) + place.km_to(goal)).is_near(start.km_to(goal), 0.01)
    }
  }
}

test "an eighth of the globe has the area that each map's grid gives it" {
  west = each(0.0, 135.0)
  octant = shape(corners_at([(west, 0.0), (west + 90.0, 0.0), (0.0, 90.0)]), step: fine)
  expect (octant.area_on(:mollweide) else 0.0).is_near(pi / 2.0, 1e-5)
  expect (octant.area_on(:plate_carree) else 0.0).is_near(pi * pi / 4.0, 1e-5)
  expect (octant.area_on(:polar) else 0.0).is_near(pi * pi * pi / 16.0, 1e-5)
}

test "a cap over the South Pole is a ring round the polar map, and endless on Mercator" {
  cap = shape(List.filled_by(720, i => Place(F64(i) / 2.0, -60.0).vector()), step: fine)
  expect cap.area_on(:mercator) is none
  expect (cap.area_on(:polar) else 0.0).is_near(pi * pi * pi * 11.0 / 36.0, 1e-3)
}
