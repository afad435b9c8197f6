import ../geometry/sphere
import ./plane { dots_at }

test "a square that's 800 km on the board is a little less on the globe" {
  square = Outline(dots_at([(250, 250), (350, 250), (350, 350), (250, 350)]))

  // A square that's 2h across covers 4 asin(h² / (h² + R²)) R² of the globe.
  expect sphere.square_km(square.area).is_near(637_489.0, 1.0)
  for corner in square.coasts[0] { expect corner.z.is_near(square.coasts[0][0].z, 1e-12) }
}

test "an outline is centered wherever on the board it's drawn, and in either direction" {
  dots = dots_at([(0, 0), (100, 0), (100, 100), (0, 100)])
  for corner in Outline(each(dots, dots.reversed())).coasts[0] {
    expect Place.under(corner).km_to(Place(0.0, 0.0)) < 550.0
  }
}

test "a coast needs three corners" {
  expect Outline(dots_at([(0, 0), (600, 600)])) fails Flaw.too_few_corners
}

test "a coast can't cross or touch itself" {
  bow_tie = dots_at([(0, 0), (600, 600), (600, 0), (0, 600)])
  crossed_in_closing = dots_at([(0, 0), (600, 0), (0, 600), (600, 600)])
  pinched = dots_at([(0, 0), (600, 0), (600, 600), (300, 0), (0, 600)])
  expect Outline(each(bow_tie, crossed_in_closing, pinched)) fails Flaw.crosses_itself
}

test "a speck or a line is too small" {
  expect Outline(dots_at([(300, 300), (330, 300), (300, 330)])) fails Flaw.too_small
  expect Outline(dots_at([(0, 0), (300, 300), (600, 600)])) fails Flaw.too_small
}

test "sides on one line don't meet if there's a gap between them" {
  notched = dots_at([(0, 0), (200, 0), (300, 200), (400, 0), (600, 0), (300, 600)])
  expect Outline(notched).corner_count() == 6
}

fn diamond_at(longitude: F64) -> List<Vector> {
  [(-5.0, 0.0), (0.0, 5.0), (5.0, 0.0), (0.0, -5.0)].map(
    ((east, north)) => Place(longitude + east, north).vector()
  )
}

test "two equal coasts balance halfway between them, whichever way each runs" {
  (mainland, isle) = (diamond_at(160.0), diamond_at(-140.0))
  pair = Outline.lifted([each(mainland, mainland.reversed()), isle])
  expect pair.origin is some(origin) and origin.km_to(Place(-170.0, 0.0)) < 1e-6
  expect pair.area.is_near(2.0 * sphere.area_inside(isle), 1e-12) and pair.corner_count() == 8
}
