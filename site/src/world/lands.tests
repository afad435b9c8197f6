import math
import ../drawing/paths
import ../geometry/figure
import ../geometry/sphere { Frame }
import ../testing/drawn { cast, is_inked, read_path }
import ../testing/samples { atlas, every_coast }

// This is Gall–Peters's ink as a browser would fill it, added up in thin upright strips. A loop
// counts once here, whichever way round it goes.
fn ink_of(land: Land) -> F64 {
  shapes = read_path(
    paths.fills(atlas.coasts_of(land).map(coast => figure.shape(coast)), :flat(:gall_peters))
  )
  width = 0.001
  var area = 0.0
  for strip in -2222..2222 {
    x = (F64(strip) + 0.53) * width
    var heights = List<F64>()
    for shape in shapes {
      for i in 1..shape.size {
        (a, b) = (shape[i - 1], shape[i])
        if (a.0 <= x) != (b.0 <= x) { heights.push(a.1 + (b.1 - a.1) * (x - a.0) / (b.0 - a.0)) }
      }
    }

    heights.sort()
    for i in 1..heights.size {
      if is_inked(shapes, (x, (heights[i - 1] + heights[i]) / 2.0)) {
        area += (heights[i] - heights[i - 1]) * width
      }
    }
  }

  area
}

fn area_of(land: Land) -> F64 {
  math.sum_of(atlas.coasts_of(land), corners => sphere.area_inside(corners))
}

test "every land's true area is what its ink covers" {
  land = each(Land.all)
  expect (ink_of(land) / area_of(land)).is_near(1.0, 0.0005)
}

type Spot = (F64, F64)

fn side_of(a: Spot, b: Spot, c: Spot) -> F64 {
  (b.0 - a.0) * (c.1 - a.1) - (b.1 - a.1) * (c.0 - a.0)
}

// The side that starts at this corner, on a board that touches the globe at `frame`.
fn side_on_board(coast: [Vector], start: Int, frame: Frame) -> (Spot, Spot) {
  (cast(frame.to_local(coast[start])), cast(frame.to_local(coast[(start + 1) % coast.size])))
}

test "no coast crosses or touches itself or another" {
  all = every_coast()
  for own, coast in all {
    for i, corner in coast {
      frame = Frame.at(Place.under(corner))
      (a, b) = side_on_board(coast, i, frame)
      for index, other in all {
        for j, start in other {
          // No side is as much as 5° long, and neighbors share a corner.
          is_neighbor = index == own and (j - i + 1).floor_mod(coast.size) <= 2
          if is_neighbor or sphere.angle_between(corner, start).to_degrees() > 10.0 { continue }
          (c, d) = side_on_board(other, j, frame)
          meet = side_of(a, b, c) * side_of(a, b, d) <= 0.0
            and side_of(c, d, a) * side_of(c, d, b) <= 0.0
          expect (Place.under(corner), meet) == (Place.under(corner), false)
        }
      }

      expect sphere.angle_between(corner, coast[(i + 1) % coast.size]).to_degrees() < 5.0
    }
  }
}

test "untying moves no corner, and changes only the sides at a knot" {
  rough = rough_coasts().flat_map(coasts => coasts)
  new_sides = every_coast().map(coast => {
    was = rough.first_where(other => other.has(coast[0])) else panic("it's new")
    expect coast.size == was.size and was.all(corner => coast.has(corner))
    places = coast.map(corner => was.find(corner) else panic("it's new"))
    steps =
      List.filled_by(was.size, i => (places[(i + 1) % was.size] - places[i]).floor_mod(was.size))

    // Most of the coast goes the way that it went.
    expect steps.count(step => step == 1) * 4 > was.size * 3
    steps.count(step => step != 1 and step != was.size - 1)
  })

  expect new_sides == [0, 0, 2, 3, 2, 0, 0, 0, 0, 0]
}
