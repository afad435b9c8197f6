// Helpers that work the island's experiment, and read it back.
import test_tabs { BrowserTab, css }
import ./browser { open_page, strokes }

// Opens the page with few frames a second, so that waiting for a voyage is cheap.
pub fn open_for_sailing() -> BrowserTab {
  tab = open_page()
  tab.set_frame_rate(4)
  tab
}

// The same, with the button of this island or land pressed.
pub fn open_with(island: Str) -> BrowserTab {
  tab = open_for_sailing()
  tab.click(island)
  tab
}

pub fn slide_to(tab: BrowserTab, latitude: Int, longitude: Int) {
  tab.type("Latitude", "{latitude}")
  tab.type("Longitude", "{longitude}")
}

pub fn position(tab: BrowserTab) -> Text { tab.texts(css("#island .position"))[..2].join(", ") }

pub fn turn(tab: BrowserTab) -> Text { tab.texts(css("#island .position"))[2] }

// The true area and the number of corners.
pub fn facts(tab: BrowserTab) -> List<Text> { tab.texts(css("#island .facts dd")) }

// Each map's "×" figure.
pub fn growths(tab: BrowserTab) -> List<Text> { tab.texts(css(".apparent b")) }

// The island as the plate carrée draws it.
pub fn ink(tab: BrowserTab) -> List<List<(F64, F64)>> {
  strokes(tab, "#island .plate_carree .pad .island")
}
