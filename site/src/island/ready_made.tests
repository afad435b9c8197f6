import math
import ../drawing/paths
import ../geometry/figure
import ../geometry/sphere { Frame, Place }
import ../testing/drawn { cast, is_inked, longest_side, read_path }
import ../testing/samples { AnyPlace, AnyTurn, atlas }
import ./island { Island }

test "a lifted land lies on its original, corner for corner" {
  land = each(Land.all)
  shape = lifted(atlas, land)
  coasts = Island(shape, shape.origin else panic("it has no place")).coasts()
  originals = atlas.coasts_of(land)
  expect coasts.map(coast => coast.size) == originals.map(coast => coast.size)
  for i, coast in coasts {
    for j, corner in coast { expect (corner - originals[i][j]).length() < 1e-12 }
  }
}

fn expect_ink_inside(subject: Island) {
  (coasts, frame) = (subject.coasts(), Frame.at(subject.center))
  shadow = coasts.map(coast => frame.all_to_local(coast).map(cast))
  ink = read_path(paths.fills(coasts.map(coast => figure.shape(coast)), :flat(:plate_carree)))
  for shape in ink { expect longest_side(shape) < 0.08 }
  for latitude in [-89.0, -70.0, -45.0, -15.0, 15.0, 45.0, 70.0, 89.0] {
    for longitude in [-179.0, -130.0, -80.0, -25.0, 25.0, 80.0, 130.0, 179.0] {
      vector = Place(longitude, latitude).vector()
      if coasts.any(coast => coast.any(corner => (corner - vector).length() < 0.02)) { continue }
      local = frame.to_local(vector)
      expect is_inked(ink, (longitude.to_radians(), latitude.to_radians()))
        == (local.z > 0.0 and is_inked(shadow, cast(local)))
    }
  }
}

test "a land is inked inside its coasts and nowhere else, however it's put" (
  land: Land,
  at: AnyPlace,
  turn: AnyTurn,
) {
  var subject = Island(lifted(atlas, land), at.place())
  subject.turn_to(F64(turn))
  expect_ink_inside(subject)
}

test "a land is inked inside its coasts all the way from pole to pole" {
  shape = lifted(atlas, each(Land.all))
  for latitude in -90..=90 by 3 {
    expect_ink_inside(Island(shape, Place(171.0, F64(latitude))))
  }
}

// The pole then falls on the coast, in its narrows, and just either side of it.
test "a land takes the right amount of ink with any of its corners at a pole" {
  set_time_limit(120s)
  shape = lifted(atlas, each(Land.all))
  var subject = Island(shape, Place(0.0, 0.0))
  for corner in shape.coasts.flat_map(coast => coast) {
    subject.turn_to(-corner.x.atan2(corner.y).to_degrees())
    for miss in [-0.05, 0.0, 0.05] {
      subject.move_to(Place(100.0, corner.z.asin().to_degrees() + miss))
      inked = math.sum_of(subject.coasts(), coast => {
        figure.shape(coast).area_on(:gall_peters) else panic("it's endless")
      })

      expect (inked / shape.area).is_near(1.0, 1e-3)
    }
  }
}
