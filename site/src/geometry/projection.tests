import ../testing/samples { AnyPlace }

fn Projection.area_scale(self, place: Place) -> F64 {
  (east, north) = @ground_steps(place)
  east.cross(north)
}

fn every_fifth_degree() -> List<Place> {
  var places = List<Place>()
  for latitude in -90..=90 by 5 {
    for longitude in -180..=180 by 5 { places.push(Place(F64(longitude), F64(latitude))) }
  }

  places
}

test "a map is said to keep areas exactly when it does so everywhere" (projection: Projection) {
  does = every_fifth_degree().all(place => projection.area_scale(place).is_near(1.0, 1e-5))
  expect (projection.keeps.label == "Keeps areas") == does
}

test "a map is said to keep angles exactly when it does so everywhere" (projection: Projection) {
  does = every_fifth_degree().all(place => projection.angle_error(place) < 0.001)
  expect (projection.keeps.label == "Keeps angles") == does
}

// These come from the textbook formulas, worked out apart from this code.
table textbook_point(projection: Projection) -> (F64, F64) {
  :plate_carree  => (1.57080, 1.04720)
  :mercator      => (1.57080, 1.31696)
  :gall_peters   => (1.11072, 1.22474)
  :mollweide     => (0.91517, 1.07818)
  :winkel_tripel => (0.95712, 1.08346)
  :polar         => (0.52360, 0.0)
}

test "90° east and 60° north is where the textbook puts it" (projection: Projection) {
  (x, y) = textbook_point(projection)
  expect (projection.point(Place(90.0, 60.0)) - vec2(x, y)).length() < 2e-5
}

test "at 60°, Mercator quadruples areas and the plate carrée bends angles by 39°" {
  expect Projection.mercator.area_scale(Place(10.0, 60.0)).is_near(4.0, 1e-6)
  expect Projection.plate_carree.angle_error(Place(10.0, 60.0)).is_near(38.942, 0.001)
}

test "a place is found again where it's drawn" (projection: Projection, sample: AnyPlace) {
  expect projection.place(projection.point(sample.place())).km_to(sample.place()) < 0.1
}

test "a pointer that's far off the map still gives a place" (projection: Projection, x: i8, y: i8) {
  place = projection.place(vec2(F64(x), F64(y)) / 10.0)
  expect place.longitude.abs() <= 240.0 and place.latitude.abs() <= 90.0
}

test "a map fits its reach" (projection: Projection) {
  reach = projection.reach()
  for place in every_fifth_degree() {
    if place.latitude.abs() > projection.top_latitude() { continue }
    point = projection.point(place).abs()
    expect point.x <= reach.x + 1e-9 and point.y <= reach.y + 1e-9
  }
}
