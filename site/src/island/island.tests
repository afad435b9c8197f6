import math
import ../testing/samples { AnyPlace, AnyTurn, atlas }
import ../world/lands { Land }
import ./ready_made { ReadyMade }

test "the corners enclose the true area wherever the island goes" (
  shape: ReadyMade,
  stops: List<AnyPlace>,
) {
  var island = Island(shape.outline(), Place(0.0, 0.0))
  for stop in stops {
    island.move_to(stop.place())
    expect island.center.km_to(stop.place()) < 1e-6
    expect sphere.area_inside(island.coasts()[0]).is_near(island.true_area(), 1e-12)
  }
}

test "an island comes round past the edge, and stops at a pole" {
  var island = Island(ReadyMade.star.outline(), Place(0.0, 0.0))
  island.move_to(Place(190.0, 120.0))
  expect island.center == Place(-170.0, 90.0)
}

test "an island is the way up and the way round that it was drawn" {
  corners = Island(ReadyMade.square.outline(), Place(100.0, 30.0)).coasts()[0]
  top_left = Place.under(corners[0])
  expect top_left.longitude < 100.0 and top_left.latitude > 30.0
}

test "a land and its isles move and turn as one rigid thing" (
  land: Land,
  moves: List<(AnyPlace, AnyTurn)>,
) {
  original = atlas.coasts_of(land).flat_map(coast => coast)
  var island = Island(ready_made.lifted(atlas, land), Place(0.0, 0.0))
  for (stop, turn) in moves {
    island.move_to(stop.place())
    island.turn_to(F64(turn))
    area = math.sum_of(island.coasts(), coast => sphere.area_inside(coast))
    corners = island.coasts().flat_map(coast => coast)
    expect area.is_near(island.true_area(), 1e-12) and corners.size == island.corner_count()

    // A corner is pinned down by how far it is from three of the mainland's.
    for anchor in [0, 40, 80] {
      for i, corner in corners {
        expect corner.dot(corners[anchor]).is_near(original[i].dot(original[anchor]), 1e-12)
      }
    }
  }
}

test "a quarter turn points the star's tip east, wherever it goes next" (stop: AnyPlace) {
  var star = Island(ReadyMade.star.outline(), Place(0.0, 0.0))
  star.turn_to(90.0)
  star.move_to(stop.place())
  tip = Place.under(Frame.at(star.center).to_local(star.coasts()[0][0]))
  expect tip.longitude > 16.0 and tip.latitude.abs() < 1e-9
}

test "holding a turned land still by any corner doesn't move it" (
  land: Land,
  at: AnyPlace,
  turn: AnyTurn,
) {
  var island = Island(ready_made.lifted(atlas, land), at.place())
  island.turn_to(F64(turn))
  for corner in island.coasts().flat_map(coast => coast) {
    held = Place.under(corner.mix(island.center.vector(), 0.01))
    expect island.center_to_put(island.spot_at(held), held).km_to(island.center) < 1.0
  }
}
