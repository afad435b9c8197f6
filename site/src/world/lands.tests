import math
import ../drawing/paths
import ../geometry/figure
import ../pointing { is_inked, read_path }

// This is Gall–Peters's ink as a browser would fill it, added up in thin upright strips. A loop
// counts once here, whichever way round it goes.
fn ink_of(land: Land) -> F64 {
  shapes =
    read_path(paths.fills(coasts_of(land).map(coast => figure.shape(coast)), :flat(:gall_peters)))
  width = 0.001
  var area = 0.0
  for strip in -2222..2222 {
    x = (F64(strip) + 0.53) * width
    var heights = List<F64>()
    for shape in shapes {
      for i in 1..shape.size {
        (a, b) = (shape[i - 1], shape[i])
        if (a.0 <= x) != (b.0 <= x) { heights.push(a.1 + (b.1 - a.1) * (x - a.0) / (b.0 - a.0)) }
      }
    }

    heights.sort()
    for i in 1..heights.size {
      if is_inked(shapes, (x, (heights[i - 1] + heights[i]) / 2.0)) {
        area += (heights[i] - heights[i - 1]) * width
      }
    }
  }

  area
}

fn area_of(land: Land) -> F64 {
  math.sum_of(coasts_of(land), corners => sphere.area_inside(corners))
}

test "Vespera's true area is what its ink covers" {
  expect (ink_of(:vespera) / area_of(:vespera)).is_near(1.0, 0.003)
}
