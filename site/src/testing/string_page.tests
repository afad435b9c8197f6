// Helpers that work the string's experiment, and read it back.
import test_tabs { BrowserTab, css }
import ./browser { open_page, strokes }

// Opens the page with the pins at these longitudes and latitudes. A drag lands a few hundred meters
// out, but the sliders are exact.
pub fn pins_slid_to(from: (Int, Int), to: (Int, Int)) -> BrowserTab {
  tab = open_page()
  tab.press_in(css("#string summary"), "enter")
  for (end, (longitude, latitude)) in [("From", from), ("To", to)] {
    tab.type("{end}: longitude", "{longitude}")
    tab.type("{end}: latitude", "{latitude}")
  }

  tab
}

pub fn length(tab: BrowserTab) -> Text { tab.texts(css("#string .facts dd"))[0] }

pub fn ends(tab: BrowserTab) -> Text { "{tab.value("From")} to {tab.value("To")}" }

// Where each pin is that isn't at a port.
pub fn loose_ends(tab: BrowserTab) -> List<Text> { tab.texts(css("option[value=elsewhere]")) }

// How near the ruler comes to the middle of the globe, which is also the middle of the string.
pub fn ruler_bow(tab: BrowserTab) -> F64 {
  strokes(tab, "#string .globe .ruler")[0].map(((x, y)) => x.hypot(y)).min() else panic("no ruler")
}
