import ../geometry/samples { AnyPlace }
import ./ready_made { ReadyMade }

test "the corners enclose the true area wherever the island goes" (
  shape: ReadyMade,
  stops: List<AnyPlace>,
) {
  var island = Island(shape.outline(), Place(0.0, 0.0))
  for stop in stops {
    island.move_to(stop.place())
    expect island.center.km_to(stop.place()) < 1e-6
    expect sphere.area_inside(island.coasts()[0]).is_near(island.true_area(), 1e-12)
  }
}

test "an island comes round past the edge, and stops at a pole" {
  var island = Island(ReadyMade.star.outline(), Place(0.0, 0.0))
  island.move_to(Place(190.0, 120.0))
  expect island.center == Place(-170.0, 90.0)
}

test "an island is the way up and the way round that it was drawn" {
  corners = Island(ReadyMade.square.outline(), Place(100.0, 30.0)).coasts()[0]
  top_left = Place.under(corners[0])
  expect top_left.longitude < 100.0 and top_left.latitude > 30.0
}
