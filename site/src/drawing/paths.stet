// Writes figures as SVG paths.
import vectors { vec2 }
import ../geometry/figure { Figure }
import ../geometry/projection { Point }
import ../geometry/sphere { Place }
import ./bounds { Bounds }
import ./surface { Surface }

// The SVG units in one radius of the globe. With this many, whole numbers are fine enough, and
// those are quick to write.
pub const units = 10_000.0

pub fn across(point: Point) -> Int { (point.x * units).round().to_int_clamped() }
pub fn down(point: Point) -> Int { (-point.y * units).round().to_int_clamped() }

pub fn view_box(reach: Point, center: Point = vec2(0.0, 0.0)) -> Text {
  "{across(center - reach)} {down(center + reach)} {2 * across(reach)} {2 * down(-reach)}"
}

pub fn through(points: [Point]) -> Text {
  var path = ""
  for i, point in points {
    path.add("{if i == 0 { "M" } else { "L" }}{across(point)} {down(point)}")
  }

  path
}

// A line of no length, which a round stroke draws as a dot of the same size on any map.
pub fn dot(point: Point) -> Text { through([point, point]) }

pub fn fill(shape: Figure, on: Surface) -> Text {
  shape.polygons().map(places => through(places.map(place => on.point(place)))).join("")
}

pub fn line(shape: Figure, on: Surface) -> Text {
  shape.lines.map(piece => visible_line(figure.places_along(piece), on)).join("")
}

pub fn fills(shapes: [Figure], on: Surface) -> Text {
  shapes.map(shape => fill(shape, on)).join("")
}

pub fn lines(shapes: [Figure], on: Surface) -> Text {
  shapes.map(shape => line(shape, on)).join("")
}

// A hidden place beside one that shows is kept, so that the line goes right up to the rim.
fn visible_line(places: [Place], on: Surface) -> Text {
  shown = places.map(place => on.shows(place))
  var path = "", run = List<Point>()
  for i, place in places {
    if shown[max(i - 1, 0)..min(i + 2, places.size)].has(true) {
      run.push(on.point(place))
    } else {
      path.add(through(run))
      run.clear()
    }
  }

  path + through(run)
}

// The rim of the whole world.
pub fn sea(on: Surface) -> Text { through(rim().map(place => on.point(place))) }

// The blank side of a curled sheet, where it shows past the printed side.
pub fn underside(on: Surface) -> Text { sea(on) + through(paper_edge(on).reversed()) }

// A view that just holds the whole surface.
pub fn view_of(on: Surface) -> Text {
  box = Bounds.around(rim().map(place => on.point(place)) + paper_edge(on))
  view_box(box.reach(), center: box.center())
}

fn paper_edge(on: Surface) -> List<Point> {
  :curled(sheet) = on else return []
  rim().map(place => sheet.point(place))
}

fn rim() -> List<Place> {
  side = List.filled_by(360, i => Place(180.0, F64(i) / 2.0 - 90.0))
  top = List.filled_by(180, i => Place(180.0 - F64(i) * 2.0, 90.0))
  side + top + (side + top).map(place => Place(-place.longitude, -place.latitude))
}
