// Helpers for page tests that point at maps and read their drawings back.
import test_tabs { BoundingBox, BrowserTab, css, open_tab, wait }
import vectors { vec2 }
import ./drawing/bounds { Bounds }
import ./drawing/paths
import ./geometry/projection { Projection }
import ./geometry/sphere { Place }

// Opens the page, and stops the globe so that waiting is cheap.
pub fn open_page() -> BrowserTab {
  tab = open_tab("/")
  tab.click(css("#stage"))
  tab
}

pub fn scroll_chapters(tab: BrowserTab, count: F64) {
  tab.scroll_by(css("#stage"), 0.0, count * tab.bounding_box(css("#globe")).height)
  wait(50ms)
}

pub fn holds(outer: BoundingBox, inner: BoundingBox) -> Bool {
  inner.x >= outer.x
    and inner.x + inner.width <= outer.x + outer.width
    and inner.y >= outer.y
    and inner.y + inner.height <= outer.y + outer.height
}

pub fn pad_of(bench: Str, map: Projection) -> Text { css("#{bench} .{map.name} .pad") }

pub fn spot(map: Projection, longitude: Int, latitude: Int) -> (F64, F64) {
  point = map.point(Place(F64(longitude), F64(latitude)))
  (F64(paths.across(point)), F64(paths.down(point)))
}

pub fn point_to(tab: BrowserTab, bench: Str, map: Projection, place: (Int, Int)) {
  (x, y) = spot(map, place.0, place.1)
  tab.point_at(pad_of(bench, map), x, y)
}

pub fn drag_on(tab: BrowserTab, bench: Str, map: Projection, from: (Int, Int), to: (Int, Int)) {
  point_to(tab, bench, map, from)
  tab.pointer_down()
  point_to(tab, bench, map, to)
  tab.pointer_up()
}

pub fn strokes(tab: BrowserTab, selector: Str) -> List<List<(F64, F64)>> {
  read_path(tab.attribute(css(selector), "d") else panic("it isn't a path"))
}

// Each unbroken stroke of a path, in radii of the globe and with y pointing up.
pub fn read_path(path: Str) -> List<List<(F64, F64)>> {
  path.split('M').list()[1..].map(stroke => stroke.split('L').list().map(read_point))
}

fn read_point(text: Str) -> (F64, F64) {
  numbers = text.words().list().map(word => (word.to_float() else panic("no number")) / 10_000.0)
  (numbers[0], -numbers[1])
}

pub fn longest_jump(stroke: [(F64, F64)]) -> F64 {
  var longest = 0.0
  for i in 1..stroke.size {
    longest = max(longest, (stroke[i].0 - stroke[i - 1].0).hypot(stroke[i].1 - stroke[i - 1].1))
  }

  longest
}

// The same for a filled shape, counting the side that a browser closes it with.
pub fn longest_side(shape: [(F64, F64)]) -> F64 { longest_jump(shape + [shape[0]]) }

pub fn inked_area(shapes: [List<(F64, F64)>]) -> F64 {
  var twice = 0.0
  for shape in shapes {
    for i in 1..shape.size {
      twice += shape[i - 1].0 * shape[i].1 - shape[i - 1].1 * shape[i].0
    }
  }

  twice.abs() / 2.0
}

// Whether a browser would fill this point. It closes each shape, and fills what they wind round.
pub fn is_inked(shapes: [List<(F64, F64)>], point: (F64, F64)) -> Bool {
  (x, y) = point
  var winding = 0
  for shape in shapes {
    for i, a in shape {
      b = shape[(i + 1) % shape.size]
      if (a.0 <= x) == (b.0 <= x) { continue }
      if a.1 + (b.1 - a.1) * (x - a.0) / (b.0 - a.0) > y {
        winding += if a.0 < b.0 { 1 } else { -1 }
      }
    }
  }

  winding != 0
}

// The middle of a small shape that's drawn on the plate carrée.
pub fn middle_of(shape: [(F64, F64)]) -> Place {
  box = Bounds.around(shape.map(((x, y)) => vec2(x, y)))
  Place(box.center().x.to_degrees(), box.center().y.to_degrees())
}
