import ../testing/samples { AnyPlace }

test "the story rests on each map in turn, and stays on the last" {
  for i, map in Projection.all {
    expect surface_at(F64(i) + each(0.9, 1.0, 1.1)) == :flat(map)
  }

  expect surface_at(40.0) == :flat(:polar)
  expect surface_at(-1.0) == :curled(Curl { tilt: globe_tilt })
}

test "no place jumps as the reader scrolls" (sample: AnyPlace) {
  var last = surface_at(0.0).point(sample.place())
  for step in 1..=3000 {
    point = surface_at(F64(step) / 500.0).point(sample.place())
    was_showing = surface_at(F64(step - 1) / 500.0).shows(sample.place())
    if was_showing { expect (point - last).length() < 0.06 }
    last = point
  }
}
