import math { pi }
import ../island/outline { Outline }
import ../island/plane
import ../testing/drawn { is_inked }
import ../testing/samples { AnyPlace, every_coast }

const fine = seam.degree / 4

fn corners_at(places: [(F64, F64)]) -> List<Vector> {
  places.map(((longitude, latitude)) => Place(longitude, latitude).vector())
}

test "a line between two places at 45° north swings up to 54.7°" {
  [piece] = line(corners_at([(-45.0, 45.0), (45.0, 45.0)])).lines else panic("it was split")
  top = places_along(piece).max_by(place => place.latitude) else panic("it's empty")
  expect top.km_to(Place(0.0, 54.7356)) < 0.1
}

test "every mark of a line is on the shortest route" (from: AnyPlace, east: i8, north: i8) {
  start = from.place()
  end = sphere.Frame.at(start).to_world(Place(F64(east), F64(north) / 2.0).vector())
  goal = Place.under(end)
  for piece in line([start.vector(), end]).lines {
    for place in places_along(piece) {
      expect (start.km_to(place) + place.km_to(goal)).is_near(start.km_to(goal), 0.01)
    }
  }
}

test "an eighth of the globe has the area that each map's grid gives it" {
  west = each(0.0, 135.0)
  octant = shape(corners_at([(west, 0.0), (west + 90.0, 0.0), (0.0, 90.0)]), step: fine)
  expect (octant.area_on(:mollweide) else 0.0).is_near(pi / 2.0, 1e-5)
  expect (octant.area_on(:plate_carree) else 0.0).is_near(pi * pi / 4.0, 1e-5)
  expect (octant.area_on(:polar) else 0.0).is_near(pi * pi * pi / 16.0, 1e-5)
}

test "a cap over the South Pole is a ring round the polar map, and endless on Mercator" {
  cap = shape(List.filled_by(720, i => Place(F64(i) / 2.0, -60.0).vector()), step: fine)
  expect cap.area_on(:mercator) is none
  expect (cap.area_on(:polar) else 0.0).is_near(pi * pi * pi * 11.0 / 36.0, 1e-3)
}

fn Figure.is_filled_at(self, place: Place) -> Bool {
  pieces = @fills.map(piece => places_along(piece).map(mark => (mark.longitude, mark.latitude)))
  is_inked(pieces, (place.longitude, place.latitude))
}

fn is_well_within_hemisphere(corners: [Vector]) -> Bool {
  var middle = corners[0]
  for corner in corners[1..] { middle += corner }
  corners.all(corner => sphere.angle_between(middle, corner).to_degrees() < 80.0)
}

test "every land, and an island that fills the whole board, is small enough to trace" {
  largest = Outline(plane.dots_at([
    (0, 0),
    (plane.board_size, 0),
    (plane.board_size, plane.board_size),
    (0, plane.board_size),
  ]))
  expect is_well_within_hemisphere(largest.coasts[0])
  for coast in every_coast() { expect is_well_within_hemisphere(coast) }
}

test "a triangle is filled at just the places inside it" (a: AnyPlace, b: AnyPlace, c: AnyPlace) {
  corners = [a, b, c].map(corner => corner.place().vector())
  volume = corners[0].dot(corners[1].cross(corners[2]))

  // Three corners on one great circle have no inside.
  if volume.abs() < 1e-9 or not is_well_within_hemisphere(corners) { return }
  traced = shape(corners)
  inward =
    List.filled_by(3, i => (corners[i].cross(corners[(i + 1) % 3]) / volume).normalize_or_zero())
  for latitude in [-88.0, -55.0, -20.0, 20.0, 55.0, 88.0] {
    for longitude in [-179.0, -110.0, -35.0, 35.0, 110.0, 179.0] {
      place = Place(longitude, latitude)
      depth = inward.map(side => side.dot(place.vector())).min() else panic("it has no sides")
      if depth.abs() > 0.002 { expect traced.is_filled_at(place) == (depth > 0.0) }
    }
  }

  coast = traced.lines.flat_map(places_along)
  for corner in [a, b, c] {
    expect coast.any(place => place.km_to(corner.place()) < 0.001)
  }
}
