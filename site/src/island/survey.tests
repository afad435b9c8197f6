import ../testing/samples { AnyPlace, atlas }
import ../world/lands { Land }
import ./outline { Outline }
import ./plane { Dot }
import ./ready_made { ReadyMade }

fn check_promises(subject: Island) {
  for survey in on_every_map(subject) {
    if survey.map.keeps == :areas { expect (survey.growth else 0.0).to_fixed(2) == "1.00" }
    if survey.map.keeps == :angles { expect survey.angle_error < 0.001 }
  }
}

// These were worked out apart from this code, by adding up 160,000 small cells of the island.
test "the square at 60° north grows and bends as much as it should" {
  surveys = on_every_map(Island(ReadyMade.square.outline(), Place(0.0, 60.0)))
  growths = surveys.map(survey => (survey.growth else 0.0).to_fixed(3))
  expect growths == ["2.045", "4.329", "1.000", "1.000", "1.254", "1.051"]

  // The worst angles are in the middle of its top side, at 70.67°.
  expect surveys[..3].map(survey => survey.angle_error.to_fixed(2)) == ["60.34", "0.00", "79.65"]
}

test "a pole's angles count, even when it's far from any corner" {
  surveys = on_every_map(Island(ReadyMade.square.outline(), Place(0.0, 84.0)))
  expect surveys[0].map == :plate_carree and surveys[0].angle_error > 175.0
}

test "the maps keep their promises to any triangle, anywhere" (
  a: Dot,
  b: Dot,
  c: Dot,
  at: AnyPlace,
) {
  shape = Outline([a, b, c]) catch _ { return }
  check_promises(Island(shape, at.place()))
}

test "the maps keep their promises to the ready-made islands" (shape: ReadyMade, at: AnyPlace) {
  check_promises(Island(shape.outline(), at.place()))
}

test "the maps keep their promises to the thinnest island, at the poles and the edge" {
  sliver = Outline(plane.dots_at([(0, 0), (600, 586), (600, 600)]))
  for latitude in -90..=90 {
    for longitude in [0.0, 171.0, -180.0] {
      check_promises(Island(sliver, Place(longitude, F64(latitude))))
    }
  }
}

test "the maps keep their promises to the lands" (land: Land, at: AnyPlace) {
  set_time_limit(120s)
  check_promises(Island(ready_made.lifted(atlas, land), at.place()))
}
