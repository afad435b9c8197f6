// Helpers for any part of the page: opening it, pointing at its maps, and fetching their paths.
import test_tabs { BoundingBox, BrowserTab, css, open_tab, wait }
import ../drawing/paths
import ../geometry/projection { Projection }
import ../geometry/sphere { Place }
import ./drawn { read_path }

// Opens the page, and stops the globe so that waiting is cheap.
pub fn open_page() -> BrowserTab {
  tab = open_tab("/")
  tab.click(css("#stage"))
  tab
}

pub fn scroll_chapters(tab: BrowserTab, count: F64) {
  tab.scroll_by(css("#stage"), 0.0, count * tab.bounding_box(css("#globe")).height)
  wait(50ms)
}

pub fn holds(outer: BoundingBox, inner: BoundingBox) -> Bool {
  inner.x >= outer.x
    and inner.x + inner.width <= outer.x + outer.width
    and inner.y >= outer.y
    and inner.y + inner.height <= outer.y + outer.height
}

pub fn pad_of(bench: Str, map: Projection) -> Text { css("#{bench} .{map.name} .pad") }

pub fn spot(map: Projection, longitude: Int, latitude: Int) -> (F64, F64) {
  point = map.point(Place(F64(longitude), F64(latitude)))
  (F64(paths.across(point)), F64(paths.down(point)))
}

pub fn point_to(tab: BrowserTab, bench: Str, map: Projection, place: (Int, Int)) {
  (x, y) = spot(map, place.0, place.1)
  tab.point_at(pad_of(bench, map), x, y)
}

pub fn drag_on(tab: BrowserTab, bench: Str, map: Projection, from: (Int, Int), to: (Int, Int)) {
  point_to(tab, bench, map, from)
  tab.pointer_down()
  point_to(tab, bench, map, to)
  tab.pointer_up()
}

pub fn strokes(tab: BrowserTab, selector: Str) -> List<List<(F64, F64)>> {
  read_path(tab.attribute(css(selector), "d") else panic("it isn't a path"))
}
