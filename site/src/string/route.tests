import ../drawing/paths
import ../geometry/samples { AnyPlace }
import ../pointing { longest_jump, read_path }
import ../world/lands
import ./ports { Port }

fn fates(from: Place, to: Place) -> List<Fate> {
  Projection.all.map(map => Route { from, to }.fate_on(map))
}

test "halfway round the 60th parallel is half as long again as the string over the pole" {
  route = Route { from: Place(-90.0, 60.0), to: Place(90.0, 60.0) }
  expect route.string_km().is_near(6671.7, 0.1)
  expect route.ruler_km(:mercator).is_near(10_007.5, 0.5)
  expect route.ruler_km(:polar).is_near(6671.7, 0.1)
  expect fates(route.from, route.to) == [:bends, :runs_off, :bends, :bends, :bends, :straight]
}

test "the equator is straight on all but the polar map" {
  expect fates(Place(-70.0, 0.0), Place(10.0, 0.0))
    == [:straight, :straight, :straight, :straight, :straight, :bends]
}

test "a meridian off to one side bends on just the rounded maps" {
  expect fates(Place(120.0, -50.0), Place(120.0, 60.0))
    == [:straight, :straight, :straight, :bends, :bends, :straight]
}

test "a string over the edge breaks on all but the polar map" {
  expect fates(Place(140.0, 30.0), Place(-130.0, 30.0))
    == [:breaks, :breaks, :breaks, :breaks, :breaks, :bends]
}

test "no ruler beats the string" (from: AnyPlace, to: AnyPlace, map: Projection) {
  route = Route { from: from.place(), to: to.place() }
  expect route.ruler_km(map) >= route.string_km() - 0.1
}

test "a string to the same place, or to the opposite one, still has a middle" (from: AnyPlace) {
  start = from.place()
  route = Route {
    from: start,
    to: each(start, Place(start.longitude - 180.0.copysign(start.longitude), -start.latitude)),
  }

  expect Place.under(route.midpoint()).km_to(start).is_near(route.string_km() / 2.0, 0.001)
  expect figure.line(route.string()).lines.size >= 1
}

test "every port is on a coast" (port: Port) {
  corners = lands.coasts().flat_map(coast => coast.corners)
  expect corners.any(corner => Place.under(corner).km_to(port.place()) < 1.0)
}

fn expect_drawn_between_pins(route: Route, stops: [Vector], map: Projection) {
  drawn = read_path(paths.line(figure.line(stops), :flat(map)))
  for stroke in drawn { expect longest_jump(stroke) < 0.5 }
  points = drawn.flat_map(stroke => stroke)
  for ((x, y), pin) in [(points[0], route.from), (points[points.size - 1], route.to)] {
    expect (x - map.point(pin).x).hypot(y - map.point(pin).y) < 0.001
  }
}

test "wherever the pins are dropped, the string and the ruler go from one to the other" (
  from: AnyPlace,
  to: AnyPlace,
  map: Projection,
) {
  set_time_limit(120s)
  route = Route { from: ports.moor(from.place()), to: ports.moor(to.place()) }
  expect_drawn_between_pins(route, route.string(), map)
  expect_drawn_between_pins(route, route.ruler(map), map)
}
