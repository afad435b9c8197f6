import test_tabs { BrowserTab, css, wait }
import ../testing/browser { drag_on, open_page, pad_of, point_to, spot, strokes }
import ../testing/drawn { longest_jump }
import ../testing/string_page { ends, length, loose_ends, pins_slid_to, ruler_bow }

with test_tabs

// The distances here come from the haversine formula, and from the one for a rhumb line.
test "the first string bends far to the north, and is shorter than the ruler's way" {
  tab = open_page()
  expect length(tab) == "10,890 km"
  expect tab.texts(css("#string .mercator .reading"))
    == ["Bends The ruler’s way is 18% longer: 12,810 km"]
  [string] = strokes(tab, "#string .plate_carree .string") else panic("it's broken")
  expect (string.map(point => point.1).max() else 0.0).to_degrees().is_near(69.85, 0.1)
  for (x, y) in strokes(tab, "#string .plate_carree .ruler")[0] {
    expect y.to_degrees().is_near(44.0 - 12.0 * (x.to_degrees() + 66.0) / 146.0, 0.02)
  }
}

test "a string across the edge is drawn in two, with no streak between them" {
  tab = open_page()
  tab.click("Across the edge")
  expect tab.texts(css(".fate")) == List<Text>.filled(5, "Breaks at the edge") + ["Bends"]
  for map in Projection.all {
    [first, second] = strokes(tab, "#string .{map.name} .string") else panic("it isn't in two")
    expect longest_jump(first) < 0.15 and longest_jump(second) < 0.15
    expect first[first.size - 1] == (-second[0].0, second[0].1)
  }
}

test "along the equator, the ruler is right on all but the polar map" {
  tab = open_page()
  tab.type("From", "Port Noon")
  tab.type("To", "Saffron")
  expect length(tab) == "9,560 km"
  expect tab.texts(css(".fate")) == List<Text>.filled(5, "Looks straight") + ["Bends"]
  expect tab.count(css(".detail"), showing: "just as short") == 5
  expect tab.attribute("Along the equator", "aria-pressed") == "true"
}

test "the string looks straight on the globe" {
  tab = open_page()
  tab.set_frame_rate(10)
  tab.click("Under the world")
  wait(1s)
  [string] = strokes(tab, "#string .globe .string") else panic("it's broken")
  for (x, y) in string { expect (x * string[0].1 - y * string[0].0).abs() < 0.001 }
}

test "the nearer pin is dragged, and a port catches it" {
  tab = open_page()
  drag_on(tab, "string", :mercator, (78, 30), (-66, -20))
  expect ends(tab) == "kestrel_bay to elsewhere" and length(tab) == "7,120 km"
  drag_on(tab, "string", :winkel_tripel, (-66, 44), (44, 57))
  expect ends(tab) == "frostwick to elsewhere"
}

test "a drag that's interrupted puts the pin back" {
  tab = open_page()
  (pad, (x, y)) = (pad_of("string", :mercator), spot(:mercator, 80, 32))
  tab.finger_down(pad, x, y)
  tab.finger_move(pad, x, 15_000.0)
  expect ends(tab) == "kestrel_bay to elsewhere"
  tab.cancel_touch()
  expect ends(tab) == "kestrel_bay to amberton"
}

test "the ruler can be put away" {
  tab = open_page()
  expect tab.count(css(".ruler")) == 7
  tab.click("Ruler")
  expect tab.count(css(".ruler")) == 0 and tab.count(css(".string")) == 7
}

test "both ends can be tied to one port" {
  tab = open_page()
  tab.type("To", "Kestrel Bay")
  expect length(tab) == "0 km"
  expect tab.count(css(".detail"), showing: "Both pins are in the same place") == 6
}

test "the globe shows the ruler of whichever map is large" {
  tab = open_page()
  expect ruler_bow(tab) > 0.4
  tab.click(css("#string .polar button"))
  expect ruler_bow(tab) < 0.1
}

fn pins_at(from: (Int, Int), to: (Int, Int)) -> BrowserTab {
  tab = open_page()
  drag_on(tab, "string", :mercator, (80, 32), to)
  drag_on(tab, "string", :mercator, (-66, 44), from)
  tab
}

// How many of a map's SVG units there are in a pixel.
fn pixel_on(tab: BrowserTab, map: Projection) -> F64 {
  box = tab.bounding_box(pad_of("string", map))
  20_000.0 * max(map.reach().x / box.width, map.reach().y / box.height)
}

test "a pin at the top of Gall–Peters can be picked up by its top or its bottom" {
  tab = pins_at((20, 72), (60, 85))
  (x, y) = spot(:gall_peters, 60, 85)
  tab.point_at(pad_of("string", :gall_peters), x, y + each(5.0, -3.0) * pixel_on(tab, :gall_peters))
  tab.pointer_down()
  point_to(tab, "string", :gall_peters, (60, 0))
  tab.pointer_up()
  expect loose_ends(tab) == ["72° N, 20° E", "0°, 60° E"]
}

test "on every map, a press anywhere on a pin picks up that pin" {
  set_time_limit(300s)
  (from, to) = each(((20, 72), (60, 85)), ((-179, 10), (179, 10)), ((-100, -75), (-140, -85)))
  tab = pins_at(from, to)
  unmoved = loose_ends(tab)[0]
  for map in Projection.all {
    (pad, pixel) = (pad_of("string", map), pixel_on(tab, map))
    ((x, y), other) = (spot(map, to.0, to.1), spot(map, from.0, from.1))

    // A pin is 12 pixels wide, so nearer than this the two overlap.
    if (x - other.0).hypot(y - other.1) < 12.0 * pixel { continue }
    for (right, down) in [(5.0, 0.0), (-5.0, 0.0), (0.0, 5.0), (0.0, -5.0)] {
      tab.finger_down(pad, x + right * pixel, y + down * pixel)
      tab.finger_move(pad, spot(map, 60, 0).0, spot(map, 60, 0).1)
      expect loose_ends(tab) == [unmoved, "0°, 60° E"]
      tab.cancel_touch()
    }
  }
}

test "a string reaches a pin that's dropped exactly on 180°" {
  tab = open_page()
  drag_on(tab, "string", :polar, (80, 32), (180, 4))
  [[pin, _]] = strokes(tab, "#string .mercator .pad > g:last-of-type .pin") else panic("no pin")
  drawn = strokes(tab, "#string .mercator .string").flat_map(stroke => stroke)
  expect drawn.last() == pin
  expect tab.texts(css("#string .mercator .fate")) == ["Breaks at the edge"]
}

test "a pin can be taken out of port with the keys" {
  tab = open_page()
  tab.press_in(css("#string summary"), "enter")
  tab.press_in("To: latitude", "right")
  tab.press_in("To: longitude", "left")
  expect loose_ends(tab) == ["33° N, 79° E"]
}

test "the sliders give the same string as a drag does, wherever that puts the pins" {
  set_time_limit(120s)
  (from, to) = each(((-90, 60), (89, 60)), ((-179, -85), (179, 85)), ((-74, 0), (12, 0)))
  (dragged, tab) = (pins_at(from, to), pins_slid_to(from, to))
  readings = css("#string dd, #string .reading")
  expect tab.texts(readings) == dragged.texts(readings)
  expect ends(tab) == ends(dragged) and loose_ends(tab) == loose_ends(dragged)
}

test "a ruler's large percentage has a comma" {
  tab = pins_slid_to((175, 0), (-175, 0))
  expect tab.texts(css("#string .mercator .detail"))
    == ["The ruler’s way is 3,400% longer: 38,920 km"]
}
