// Choosing the middle of the maps. A spot on a map is given in degrees from its center.
import math
import test_tabs { BrowserTab, css, wait }
import ../geometry/projection { Projection }
import ../testing/browser { drag_on, open_page, pad_of, spot, strokes }
import ../testing/drawn { inked_area, inked_length, longest_side }
import ../testing/string_page { ends, length, loose_ends, pins_slid_to, ruler_bow }
import ../world/lands { Land }
import ./state { End }

with test_tabs

fn slide_middle(tab: BrowserTab, longitude: Int) { tab.type("Map's middle", "{longitude}") }

fn middle(tab: BrowserTab) -> Text { tab.texts(css(".middle .position"))[0] }

fn rulers(tab: BrowserTab) -> Text {
  tab.texts(css("#string .detail")).map(text => "{text.cut(':').1 else " -"}").join("").trim()
}

// With less motion, the globe has turned to the string after one frame.
fn across_the_edge() -> BrowserTab {
  tab = open_page()
  tab.set_reduced_motion(true)
  tab.click("Across the edge")
  wait(100ms)
  tab
}

fn pin_on(tab: BrowserTab, picture: Str, end: End) -> (F64, F64) {
  strokes(tab, "#string .{picture} .pad > g:nth-of-type({Int(end) + 1}) .pin")[0][0]
}

// The words of an experiment, and these paths on each of its pictures.
fn shown_in(tab: BrowserTab, bench: Str, parts: [Str]) -> List<Text> {
  var shown = tab.texts(css("#{bench}"))
  for picture in Projection.all.map(map => map.name) + ["globe"] {
    for part in parts {
      path = tab.attribute(css("#{bench} .{picture} .pad {part}"), "d")
      shown.push(path else panic("it isn't a path"))
    }
  }

  shown
}

test "the rulers go by the middle, and the string keeps its length and its ports" {
  tab = across_the_edge()
  expect middle(tab) == "0°" and length(tab) == "8,870 km"
  on_globe = End.all.map(end => pin_on(tab, "globe", end))
  slide_middle(tab, 160)
  expect middle(tab) == "160° E"
  expect rulers(tab) == "9,360 km 9,330 km 9,390 km 9,340 km 9,310 km 9,040 km"
  expect length(tab) == "8,870 km" and ends(tab) == "lantern_quay to sunset_sound"
  expect End.all.map(end => pin_on(tab, "globe", end)) == on_globe
}

test "on every map, the land, the ports, the string and the ruler move with the pins" {
  tab = across_the_edge()
  slide_middle(tab, 160)
  for map in Projection.all {
    (x, y) = spot(map, -34, 42)
    pin = pin_on(tab, map.name, :from)
    expect pin == (x / 10_000.0, -y / 10_000.0)
    for part in [".ombria + .coast", ".ports", ".string", ".ruler"] {
      expect strokes(tab, "#string .{map.name} {part}").any(stroke => stroke.has(pin))
    }
  }
}

test "back at 0°, every map and reading is as it was" {
  tab = across_the_edge()
  parts = [".norvane", ".grid:not(.equator)", ".ports", ".ruler", ".string", "g + g .pin"]
  before = shown_in(tab, "string", parts)
  for longitude in [160, -54, 180, -180] { slide_middle(tab, longitude) }
  expect shown_in(tab, "string", parts) != before
  slide_middle(tab, 0)
  expect shown_in(tab, "string", parts) == before
  expect tab.has_text(css("#string .mercator .detail"), "23,880 km")
}

test "a pin that's dragged to a map's center is on the middle meridian" {
  tab = across_the_edge()
  slide_middle(tab, 160)
  drag_on(tab, "string", :mollweide, (66, 26), (0, 0))
  expect ends(tab) == "lantern_quay to elsewhere" and loose_ends(tab) == ["0°, 160° E"]
  expect length(tab) == "5,780 km" and middle(tab) == "160° E"
  expect pin_on(tab, "polar", :to) == (0.0, -1.5708)
}

test "on every map, a port catches a pin where that port is now drawn" {
  tab = across_the_edge()
  slide_middle(tab, 160)
  for map in Projection.all {
    tab.click("Across the edge")
    drag_on(tab, "string", map, (-34, 42), (125, 1))
    expect ends(tab) == "port_noon to sunset_sound"
  }
}

test "a pin on the edge is beside its string, and is picked up there" {
  (longitude, end, side, latitude) = each((-54, End.from, -180, 42), (46, End.to, 180, 26))
  tab = across_the_edge()
  slide_middle(tab, longitude)
  expect tab.texts(css(".fate")) == List<Text>.filled(6, "Bends")
  (pad, (x, y)) = (pad_of("string", :mercator), spot(:mercator, side, latitude))
  expect pin_on(tab, "mercator", end).0 == x / 10_000.0
  tab.finger_down(pad, x, y)
  tab.finger_move(pad, 0.0, 0.0)
  expect tab.value(if end == :from { "From" } else { "To" }) == "elsewhere"
}

test "the middle makes no difference to a drag on the globe" {
  tab = across_the_edge()
  slide_middle(tab, each(0, 70))
  tab.click(css("#string .globe .pad"))
  expect loose_ends(tab) == ["46° N, 178° W"]
}

test "the story and the island's maps take no notice of the middle, and a reload forgets it" {
  tab = across_the_edge()
  parts = [".norvane", ".grid:not(.equator)", ".island"]
  before = (strokes(tab, "#stage .norvane"), shown_in(tab, "island", parts))
  slide_middle(tab, 160)
  expect (strokes(tab, "#stage .norvane"), shown_in(tab, "island", parts)) == before
  tab.reload()
  expect middle(tab) == "0°" and tab.value("Map's middle") == "0"
}

test "centering on a string across the edge makes it whole, and brings the ruler close to it" {
  tab = across_the_edge()
  expect tab.has_text(css("#string .mercator .detail"), "23,880 km") and ruler_bow(tab) > 0.6
  tab.click("Center on the string")
  expect middle(tab) == "178° W" and tab.value("Map's middle") == "-178"
  expect length(tab) == "8,870 km" and ends(tab) == "lantern_quay to sunset_sound"
  expect tab.texts(css(".fate")) == List<Text>.filled(6, "Bends")
  expect tab.texts(css("#string .mercator .detail")) == ["The ruler’s way is 5% longer: 9,330 km"]
  expect tab.has_text(css("#string .winkel_tripel .detail"), ": 9,300 km")

  // The rhumb line between these ports passes 12.6° from the string's halfway point.
  expect ruler_bow(tab).is_near(0.218, 0.001)
}

test "a meridian that bends at the side of a map is straight in its middle" {
  tab = pins_slid_to((165, 50), (165, -30))
  expect length(tab) == "8,900 km" and rulers(tab) == "- - - 10,520 km 10,160 km -"
  expect tab.texts(css(".mollweide .fate, .winkel_tripel .fate")) == ["Bends", "Bends"]
  tab.click("Center on the string")
  expect middle(tab) == "165° E"
  expect tab.texts(css("#string .reading"))
    == List<Text>.filled(6, "Looks straight The ruler’s way is just as short")
}

test "centering on a string that's halfway at a pole leaves the middle alone" {
  (from, to) = each(((-90, 60), (90, 60)), ((0, -40), (180, -40)))
  tab = pins_slid_to(from, to)
  slide_middle(tab, 25)
  tab.click("Center on the string")
  expect middle(tab) == "25° E"
}

test "centering on a string between opposite places goes by the one that sets off east" {
  tab = pins_slid_to((20, 40), (-160, -40))
  expect length(tab) == "20,020 km"
  expect tab.texts(css(".fate"))[..5] == List<Text>.filled(5, "Breaks at the edge")
  expect tab.has_text(css("#string .mollweide .detail"), ": 20,340 km")
  tab.click("Center on the string")
  expect middle(tab) == "110° E" and tab.texts(css(".fate")) == List<Text>.filled(6, "Bends")
  expect tab.has_text(css("#string .mollweide .detail"), ": 20,310 km")
}

test "centering on a string with both ends at one port centers on that port" {
  tab = open_page()
  tab.type("To", "Kestrel Bay")
  tab.click("Center on the string")
  expect middle(tab) == "66° W" and length(tab) == "0 km"
  expect tab.texts(css("#string .reading"))
    == List<Text>.filled(6, "Looks straight Both pins are in the same place")
}

const fates_over_pole: List<Text> = ["Bends", "Runs off the map", "Bends", "Bends", "Bends"]

// The plate carrée's string is one stroke from pin to pin, and never strays outside their
// meridians.
fn expect_whole_between_pins(tab: BrowserTab) {
  [string] = strokes(tab, "#string .plate_carree .string") else panic("it's broken")
  (from, to) = (pin_on(tab, "plate_carree", :from), pin_on(tab, "plate_carree", :to))
  expect string.first() == from and string.last() == to
  expect string.all(point => min(from.0, to.0) <= point.0 <= max(from.0, to.0))
}

test "a string over the North Pole runs along the top between its pins, centered or not" {
  tab = pins_slid_to((-90, 30), (90, 60))
  expect length(tab) == "10,010 km"
  expect tab.texts(css(".fate")) == fates_over_pole + ["Looks straight"]
  expect_whole_between_pins(tab)
  tab.click("Center on the string")
  expect middle(tab) == "90° W" and tab.texts(css(".fate")) == fates_over_pole + ["Looks straight"]
  expect_whole_between_pins(tab)
  expect tab.has_text(css("#string .winkel_tripel .detail"), ": 13,450 km")
}

test "a string over the South Pole is whole with any middle, and either way round" {
  (from, to) = each(((-120, -30), (60, -60)), ((60, -60), (-120, -30)))
  tab = pins_slid_to(from, to)
  for longitude in [0, -120, 60, 150, 180] {
    slide_middle(tab, longitude)
    expect length(tab) == "10,010 km" and tab.texts(css(".fate"))[..5] == fates_over_pole
    expect_whole_between_pins(tab)
  }
}

test "a string from either end of the longitude slider to 0° goes over the pole" {
  tab = pins_slid_to((each(-180, 180), 30), (0, 60))
  expect middle(tab) == "0°" and length(tab) == "10,010 km"
  expect tab.texts(css(".fate")) == fates_over_pole + ["Looks straight"]
  expect rulers(tab).starts_with("14,390 km 14,050 km 14,740 km 14,190 km 13,960 km")
}

test "a string that misses the pole, and crosses the edge, still breaks" {
  tab = pins_slid_to((-91, 60), (91, 60))
  expect tab.texts(css(".fate"))[..5] == List<Text>.filled(5, "Breaks at the edge")
}

test "no way of moving a pin moves the middle" {
  tab = pins_slid_to((165, 50), (165, -30))
  tab.click("Center on the string")
  tab.click("Along the equator")
  tab.type("From", "Frostwick")
  tab.type("To: longitude", "100")
  drag_on(tab, "string", :mercator, (-65, 0), (30, -10))
  expect ends(tab) == "frostwick to elsewhere" and loose_ends(tab) == ["10° S, 165° W"]
  expect middle(tab) == "165° E"
}

test "the keys alone can slide the middle and center it" {
  tab = across_the_edge()
  for (key, longitude) in [
    ("left", "1° W"), ("end", "180°"), ("home", "180°"), ("right", "179° W"),
  ] {
    tab.press_in("Map's middle", key)
    expect middle(tab) == longitude and tab.attribute("Map's middle", "aria-valuetext") == longitude
  }

  for key in ["tab", "enter"] { tab.press(key) }
  expect middle(tab) == "178° W"
}

test "a finger can slide the middle and center it" {
  tab = across_the_edge()
  tab.resize(390, 800)
  box = tab.bounding_box("Map's middle")
  tab.finger_down("Map's middle", box.width / 2.0, box.height / 2.0)
  for share in [0.75, 1.0] {
    tab.finger_move("Map's middle", box.width * share, box.height / 2.0)
  }

  tab.finger_up()
  expect middle(tab) == "180°"
  tab.tap("Center on the string")
  expect middle(tab) == "178° W"
}

test "a finger that scrolls from the middle's slider leaves it alone" {
  tab = across_the_edge()
  tab.resize(390, 800)
  tab.finger_down("Map's middle", 20.0, 12.0)
  tab.finger_move("Map's middle", 20.0, -150.0)
  tab.finger_up()
  expect middle(tab) == "0°" and tab.value("Map's middle") == "0"
}

test "the name of a port on the edge stays on its map, and nothing scrolls sideways" {
  (width, large) = each((390, "plate_carree"), (1366, "gall_peters"))
  tab = across_the_edge()
  tab.resize(width, 768)
  tab.click(css("#string .{large} button"))
  for longitude in [-54, 46] {
    slide_middle(tab, longitude)
    expect not tab.overflows_horizontally(css("html"))
    sea = tab.bounding_box(css("#string .large .sea"))
    names = tab.bounding_boxes(css("#string .large text"))
    expect names.count(name => name.x >= sea.x and name.x + name.width <= sea.x + sea.width) == 2
  }
}

test "the experiment fits a laptop's window, even with the pins' sliders open" {
  tab = across_the_edge()
  tab.resize(1366, 768)
  if each(false, true) { tab.press_in(css("#string summary"), "enter") }
  tab.click(css("nav a", text: "Stretch a string"))
  boxes = tab.bounding_boxes(css("#string :is(h2, .map, .globe), .middle :is(input, button)"))
  expect boxes.count(box => box.y >= 0.0 and box.y + box.height <= 768.0) == 10
}

// Headlands and meridians are at whole degrees, so some middle puts each exactly on the edge.
test "with any middle, each land takes as much ink as at 0°, and nothing streaks" {
  set_time_limit(300s)
  first = each(-180, -90, 0, 90)
  tab = open_page()
  areas = Land.all.map(land => inked_area(strokes(tab, "#string .gall_peters .{land.name}")))
  for longitude in first..=first + 90 {
    slide_middle(tab, longitude)
    for i, land in Land.all {
      ink = strokes(tab, "#string .gall_peters .{land.name}")
      expect (inked_area(ink) / areas[i]).is_near(1.0, 0.001)
      expect ink.all(piece => longest_side(piece) < 0.1)
    }

    // Twelve meridians and four parallels come to this much, and a streak would add to it.
    grid = strokes(tab, "#string .plate_carree .grid:not(.equator)")
    expect math.sum_of(grid, stroke => inked_length(stroke)).is_near(20.0 * math.pi, 0.01)
  }
}
