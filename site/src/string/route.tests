import ../drawing/paths
import ../testing/drawn { longest_jump, read_path }
import ../testing/samples { AnyPlace, every_coast }
import ./ports { Port }

fn fates(from: Place, to: Place, middle: Middle = 0) -> List<Fate> {
  Projection.all.map(map => Chart(Route { from, to }, middle).fate_on(map))
}

test "halfway round the 60th parallel is half as long again as the string over the pole" {
  route = Route { from: Place(-90.0, 60.0), to: Place(90.0, 60.0) }
  expect route.string_km().is_near(6671.7, 0.1)
  expect Chart(route, 0).ruler_km(:mercator).is_near(10_007.5, 0.5)
  expect Chart(route, 0).ruler_km(:polar).is_near(6671.7, 0.1)
  expect fates(route.from, route.to) == [:bends, :runs_off, :bends, :bends, :bends, :straight]
}

test "the equator is straight on all but the polar map" {
  expect fates(Place(-70.0, 0.0), Place(10.0, 0.0))
    == [:straight, :straight, :straight, :straight, :straight, :bends]
}

test "a meridian off to one side bends on just the rounded maps" {
  expect fates(Place(120.0, -50.0), Place(120.0, 60.0))
    == [:straight, :straight, :straight, :bends, :bends, :straight]
}

test "a string over the edge breaks on all but the polar map" {
  expect fates(Place(140.0, 30.0), Place(-130.0, 30.0))
    == [:breaks, :breaks, :breaks, :breaks, :breaks, :bends]
}

test "no ruler beats the string" (from: AnyPlace, to: AnyPlace, map: Projection, middle: Middle) {
  route = Route { from: from.place(), to: to.place() }
  expect Chart(route, middle).ruler_km(map) >= route.string_km() - 0.1
}

test "a string to the same place, or to the opposite one, still has a middle" (from: AnyPlace) {
  start = from.place()
  route = Route {
    from: start,
    to: each(start, Place(start.longitude - 180.0.copysign(start.longitude), -start.latitude)),
  }

  expect Place.under(route.midpoint()).km_to(start).is_near(route.string_km() / 2.0, 0.001)
  expect figure.line(Chart(route, 0).string()).lines.size >= 1
}

test "every port is on a coast" (port: Port) {
  corners = every_coast().flat_map(coast => coast)
  expect corners.any(corner => Place.under(corner).km_to(port.place()) < 1.0)
}

fn expect_drawn_between_pins(route: Route, stops: [Vector], map: Projection, middle: Middle) {
  frame = Chart(route, middle).frame
  drawn = read_path(paths.line(figure.line(frame.all_to_local(stops)), :flat(map)))
  for stroke in drawn { expect longest_jump(stroke) < 0.5 }
  points = drawn.flat_map(stroke => stroke)
  for ((x, y), pin) in [(points[0], route.from), (points[points.size - 1], route.to)] {
    shown = frame.local_place(pin)
    expect Place(shown.longitude + F64(middle), shown.latitude).km_to(pin) < 0.02
    expect (x - map.point(shown).x).hypot(y - map.point(shown).y) < 0.001
  }
}

test "wherever the pins are dropped, the string and the ruler go from one to the other" (
  from: AnyPlace,
  to: AnyPlace,
  map: Projection,
  anywhere: Middle,
) {
  set_time_limit(120s)
  route = Route { from: ports.moor(from.place()), to: ports.moor(to.place()) }
  for middle in [0, anywhere, opposite(from.longitude), opposite(to.longitude)] {
    chart = Chart(route, middle)
    expect_drawn_between_pins(route, chart.string(), map, middle)
    expect_drawn_between_pins(route, chart.ruler(map), map, middle)
  }
}

// The middle that puts this longitude on the edge.
fn opposite(longitude: Middle) -> Middle {
  longitude + if longitude > 0 { -180 } else { 180 }
}

test "a string between ports breaks just when the edge is between them, and not on one" {
  set_time_limit(120s)
  route = Route { from: each(Port.all).place(), to: Port.lantern_quay.place() }
  for middle in -180..=180 {
    from = sphere.wrap_degrees(route.from.longitude - F64(middle))
    to = sphere.wrap_degrees(route.to.longitude - F64(middle))
    is_cut = (to - from).abs() > 180.0 and from.abs() < 180.0 and to.abs() < 180.0
    expect (middle, Chart(route, middle).fate_on(:plate_carree) == :breaks) == (middle, is_cut)
  }
}

test "a string that lies along the edge is whole, and so is its ruler" (longitude: Middle) {
  route = Route { from: Place(F64(longitude), 50.0), to: Place(F64(longitude), -30.0) }
  expect fates(route.from, route.to, middle: opposite(longitude))
    == [:straight, :straight, :straight, :bends, :bends, :straight]
  expect Chart(route, opposite(longitude)).ruler_km(:mercator).is_near(8895.6, 0.1)
}

test "moving the middle east is like moving both pins west" (
  from: AnyPlace,
  to: AnyPlace,
  map: Projection,
  middle: Middle,
) {
  route = Route { from: ports.moor(from.place()), to: ports.moor(to.place()) }
  [start, end] = [route.from, route.to].map(
    pin => Place(sphere.wrap_degrees(pin.longitude - F64(middle)), pin.latitude)
  ) else panic("there are two pins")
  expect Chart(route, middle)
    .ruler_km(map)
    .is_near(Chart(Route { from: start, to: end }, 0).ruler_km(map), 0.1)
}

test "the halfway longitude is the string's own, to the nearest degree" {
  expect Route { from: Place(126.0, 42.0), to: Place(-134.0, 26.0) }.halfway_longitude() == -178
  expect Route { from: Place(-66.0, 44.0), to: Place(80.0, 32.0) }.halfway_longitude() == 22
  expect Route { from: Place(0.0, 0.0), to: Place(-11.4, 0.0) }.halfway_longitude() == -6
}

test "a string that passes 970 m from a pole has no halfway longitude, but one at 1,070 m has" {
  latitude = each(85.0, -85.0)
  from = Place(-40.0, latitude)
  expect Route { from, to: Place(139.8, latitude) }.halfway_longitude() is none
  expect Route { from, to: Place(139.78, latitude) }.halfway_longitude() == 50
}

// This goes by the pins' meridians alone, as they're printed, and traces nothing.
fn goes_over_pole(route: Route) -> Bool {
  (route.from.longitude.round() - route.to.longitude.round()).abs() == 180.0
    and route.from.latitude != -route.to.latitude
}

fn crosses_edge(route: Route, middle: Middle) -> Bool {
  from = sphere.wrap_degrees(route.from.longitude - F64(middle))
  to = sphere.wrap_degrees(route.to.longitude - F64(middle))
  if goes_over_pole(route) or from.abs() == 180.0 or to.abs() == 180.0 { return false }

  // Between opposite places it sets off east.
  if (to - from).abs() == 180.0 { from > 0.0 } else { (to - from).abs() > 180.0 }
}

fn slid_to(longitude: Int, latitude: Int) -> Place {
  ports.within_bounds(Place(F64(longitude), F64(latitude)))
}

fn expect_break_just_at_edge(route: Route, middle: Middle) {
  if route.string_km() < 1.0 { return }
  (chart, is_cut) = (Chart(route, middle), crosses_edge(route, middle))
  expect (route, middle, chart.fate_on(:plate_carree) == :breaks) == (route, middle, is_cut)

  frame = chart.frame
  traced = figure.line(frame.all_to_local(chart.string()))
  expect traced.lines.size == if is_cut { 2 } else { 1 }
  if is_cut { return }
  (from, to) = (frame.local_place(route.from).longitude, frame.local_place(route.to).longitude)
  places = figure.places_along(traced.lines[0])
  expect places.all(place => min(from, to) - 1e-5 <= place.longitude <= max(from, to) + 1e-5)
  if goes_over_pole(route) {
    pole = Place(0.0, 90.0.copysign(route.from.latitude + route.to.latitude))
    expect places.any(place => place.km_to(pole) < 0.1) and traced.runs_off(:mercator)
  }
}

test "any string breaks just when it crosses the edge, and else keeps between its pins" (
  from: AnyPlace,
  to: AnyPlace,
  anywhere: Middle,
) {
  set_time_limit(120s)
  across = opposite(from.longitude)
  for longitude in [to.longitude, across - 1, across, across + 1] {
    for latitude in [to.latitude, -from.latitude] {
      route = Route {
        from: slid_to(from.longitude, from.latitude),
        to: slid_to(longitude, latitude),
      }

      for middle in [0, anywhere, from.longitude, across] {
        expect_break_just_at_edge(route, middle)
      }
    }
  }
}

test "a string over a pole is whole from every meridian, and with every middle" {
  set_time_limit(120s)
  (from, to) = each((30, 60), (-60, -30), (85, 85), (1, 0), (-85, 84))
  for degrees in -180..=180 {
    route = Route { from: slid_to(degrees, from), to: slid_to(opposite(degrees), to) }
    for middle in [0, degrees, opposite(degrees)] { expect_break_just_at_edge(route, middle) }
    for (start, end) in [(-90, 90), (0, 180), (-180, 0)] {
      expect_break_just_at_edge(Route { from: slid_to(start, from), to: slid_to(end, to) }, degrees)
    }
  }
}
