import math { pi }
import ../testing/samples { AnyPlace }

test "the equator is a quarter of the way round from a pole" {
  expect Place(25.0, 0.0).km_to(Place(0.0, 90.0)).is_near(10_007.5, 0.1)
}

test "a distance is measured across the map's edge when that's shorter" {
  expect Place(179.0, 0.0).km_to(Place(-179.0, 0.0)).is_near(222.4, 0.1)
}

test "three right angles enclose an eighth of the globe, in either order" {
  corners = [Place(0.0, 0.0), Place(90.0, 0.0), Place(0.0, 90.0)].map(place => place.vector())
  expect area_inside(corners).is_near(pi / 2.0, 1e-12)
  expect area_inside(corners.reversed()).is_near(pi / 2.0, 1e-12)
}

test "a place is found again under its vector" (sample: AnyPlace) {
  expect Place.under(sample.place().vector()).km_to(sample.place()) < 1e-6
}

test "going toward a place takes the short way round" {
  expect Place(170.0, 0.0).toward(Place(-150.0, 40.0), 0.5) == Place(-170.0, 20.0)
}

test "a frame keeps distances, and can be undone" (center: AnyPlace, a: AnyPlace, b: AnyPlace) {
  frame = Frame.at(center.place())
  (from, to) = (a.place().vector(), b.place().vector())
  moved = angle_between(frame.to_world(from), frame.to_world(to))
  expect moved.is_near(angle_between(from, to), 1e-12)
  expect angle_between(frame.to_local(frame.to_world(from)), from) < 1e-12
}

test "a spot near a frame's center can be put anywhere away from the poles" (
  spot: AnyPlace,
  from: AnyPlace,
  to: AnyPlace,
) {
  local = Place(spot.place().longitude / 9.0, spot.place().latitude / 4.5).vector()
  goal = Place(to.place().longitude, to.place().latitude / 2.0)
  landing = Frame.at(center_to_put(local, goal, from.place())).to_world(local)
  expect Place.under(landing).km_to(goal) < 1e-6
}

test "a spot that's carried to a pole and back brings its frame back the same way" {
  side = each(1.0, -1.0)
  var center = Place(0.0, 60.0 * side)
  for latitude in [80.0, 90.0, 89.0, 85.0] {
    center = center_to_put(Place(0.0, 10.0 * side).vector(), Place(0.0, latitude * side), center)
    expect center.latitude.is_near((latitude - 10.0) * side, 1e-3)
  }
}
