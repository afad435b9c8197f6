import test_tabs { BrowserTab, css, wait }
import ../testing/browser { drag_on, open_page, pad_of, point_to, spot, strokes }
import ../testing/drawn { inked_area, longest_jump }
import ../testing/island_page { facts, position, slide_to }

with test_tabs

// The square island covers 5,563,744 km², which is this much of a globe of radius 1.
const square_area = 0.137073

fn square_at(longitude: Int, latitude: Int) -> BrowserTab {
  tab = open_page()
  tab.click("Square")
  slide_to(tab, latitude, longitude)
  tab
}

test "at 60° north, each map gives its own apparent area, and the true one stays" {
  tab = square_at(0, 60)
  expect facts(tab) == ["5.56 million km²", "4"]
  expect tab.texts(css(".apparent")) == [
    "×2.04 looks like 11.4 million km²", "×4.33 looks like 24.1 million km²",
    "×1.00 looks like 5.56 million km²", "×1.00 looks like 5.56 million km²",
    "×1.25 looks like 6.95 million km²", "×1.05 looks like 5.84 million km²",
  ]
  expect tab.texts(css("#island .detail"))[..3]
    == ["Angles off by up to 61°", "Angles are true", "Angles off by up to 80°"]
}

test "the island is drawn at the size that's printed, and never streaks" {
  set_time_limit(120s)
  (longitude, latitude) = each((0, 60), (178, -35), (-180, 0), (100, 88), (-170, -84))
  tab = square_at(longitude, latitude)
  for map in Projection.all {
    shapes = strokes(tab, "#island .{map.name} .pad .island")
    for stroke in shapes + strokes(tab, "#island .{map.name} .pad .shore") {
      expect longest_jump(stroke) < 0.5
    }

    printed = tab.texts(css(".{map.name} .apparent b"))[0].replace("×", "")
    if map == :mercator and latitude.abs() > 80 {
      expect printed == "∞"
    } else {
      expect (inked_area(shapes) / square_area / (printed.to_float() else 0.0)).is_near(1.0, 0.015)
    }
  }
}

test "an island on the edge is in two halves, except on the map that has no edge there" {
  tab = square_at(180, 0)
  expect tab.value("Longitude") == "180"
  [east, west] = strokes(tab, "#island .gall_peters .pad .island") else panic("it isn't in two")
  expect east.all(point => point.0 > 2.0) and west.all(point => point.0 < -2.0)
  expect inked_area([east]).is_near(square_area / 2.0, 1e-4)
  expect tab.texts(css("#island .detail")).map(text => text.ends_with("split"))
    == [true, true, true, true, true, false]
}

test "the island can be dragged on every map" {
  set_time_limit(120s)
  tab = square_at(0, 0)
  for map in Projection.all {
    drag_on(tab, "island", map, (0, 0), (40, 50))
    expect position(tab) == "50° N, 40° E" and facts(tab) == ["5.56 million km²", "4"]
    drag_on(tab, "island", map, (40, 50), (0, 0))
    expect position(tab) == "0°, 0°"
  }
}

test "the island is held by the spot that's pressed, and stays put once it's let go" {
  tab = square_at(0, 0)
  drag_on(tab, "island", :mercator, (8, 0), (58, 0))
  drag_on(tab, "island", :mercator, (50, -6), (50, 34))
  point_to(tab, "island", :mercator, (-100, -20))
  expect position(tab) == "40° N, 50° E"
}

test "an island that's pulled off the pole stays under the pointer" {
  tab = square_at(0, 90)

  // This spot is 10° from the center, though its longitude is 90° away.
  drag_on(tab, "island", :mercator, (90, 80), (90, 0))
  expect position(tab) == "0°, 80° E"
}

test "a click on the sea calls the island over, and a drag takes it round the edge" {
  tab = square_at(0, 0)
  drag_on(tab, "island", :mercator, (150, -20), (150, -20))
  expect position(tab) == "20° S, 150° E"
  drag_on(tab, "island", :mercator, (150, -20), (200, -20))
  expect position(tab) == "20° S, 160° W"
}

test "a click beside a map does nothing" {
  tab = square_at(0, 0)
  tab.point_at(pad_of("island", :mollweide), 26_000.0, 13_000.0)
  tab.pointer_down()
  tab.pointer_up()
  expect position(tab) == "0°, 0°"
}

test "a finger's drag ignores a second finger, and is undone if it's interrupted" {
  tab = square_at(0, 0)
  (pad, (x, y)) = (pad_of("island", :mercator), spot(:mercator, 0, 60))
  tab.finger_down(pad, 0.0, 0.0)
  tab.finger_move(pad, x, y)
  tab.finger_down(pad, 20_000.0, 10_000.0, finger: 2)
  tab.finger_up(finger: 2)
  expect position(tab) == "60° N, 0°"
  tab.cancel_touch()
  expect position(tab) == "0°, 0°"
}

test "any map can be the large one" {
  tab = open_page()
  expect tab.texts(css("#island .large h3")) == ["Mercator"]
  tab.click(css("#island .polar button"))
  expect tab.texts(css("#island .large h3")) == ["Polar equidistant"]
}

test "the island sails to each destination" {
  tab = square_at(-30, 10)
  tab.set_frame_rate(10)
  for (button, arrival) in [
    ("North", "60° N, 30° W"), ("Pole", "90° N, 30° W"), ("Edge", "45° N, 180°"),
    ("Equator", "0°, 180°"),
  ] {
    tab.click(button)
    wait(3s)
    expect position(tab) == arrival
  }
}

test "a voyage waits while the reader holds the island, and ends when she lets go" {
  tab = square_at(0, 0)
  tab.set_frame_rate(10)
  tab.click("Pole")
  wait(1s)
  point_to(tab, "island", :mercator, (90, -40))
  tab.pointer_down()
  caught_at = position(tab)
  wait(2s)
  expect position(tab) == caught_at and caught_at != "0°, 0°"
  tab.pointer_up()
  wait(3s)
  expect position(tab) == "40° S, 90° E"
}

test "the globe follows the island, which looks the same there wherever it is" {
  tab = square_at(170, each(0, 70, -90))
  tab.set_frame_rate(10)
  wait(1s)

  // Each corner is 1,200 / √(6,371² + 2 × 1,200²) radii from the middle, both across and up.
  coast = strokes(tab, "#island .globe .shore").flat_map(stroke => stroke)
  for (x, y) in [(0.182, 0.182), (-0.182, 0.182), (0.182, -0.182), (-0.182, -0.182)] {
    expect coast.any(point => (point.0 - x).hypot(point.1 - y) < 0.001)
  }
}

test "the island can be dragged on the globe, which holds still meanwhile" {
  tab = square_at(0, 0)
  tab.set_frame_rate(10)
  wait(1s)
  tab.point_at(css("#island .globe .pad"), 0.0, 0.0)
  tab.pointer_down()
  tab.point_at(css("#island .globe .pad"), 0.0, -5000.0)
  wait(1s)
  tab.pointer_up()
  expect position(tab) == "30° N, 0°"
}

test "a close-up has the drawn island and the true one at the same scale" {
  tab = square_at(175, 50)
  for map in Projection.all {
    on_map = inked_area(strokes(tab, "#island .{map.name} .pad .island"))
    expect inked_area(strokes(tab, ".{map.name} .reading .island")).is_near(on_map, 0.001)
    expect inked_area(strokes(tab, ".{map.name} .reading .truth")).is_near(square_area, 0.003)
  }
}

test "an island runs off Mercator before it reaches the pole, and off no other map" {
  tab = square_at(0, each(77, 90))
  expect tab.texts(css("#island .mercator .detail")) == ["Angles are true · runs off the map"]
  expect tab.count(css(".detail"), showing: "runs off") == 1
}

// It's 336 km across, so it fits inside the part that Mercator cuts off.
const islet = `{"dots":[{"x":280,"y":280},{"x":322,"y":280},{"x":322,"y":322},{"x":280,"y":322}]}`

fn islet_at(longitude: Int, latitude: Int) -> BrowserTab {
  tab = square_at(longitude, latitude)
  tab.store(:local, "island", islet)
  tab.click("Yours")
  tab
}

fn growth_in_close_up(tab: BrowserTab, map: Projection) -> F64 {
  inked_area(strokes(tab, ".{map.name} .reading .island"))
    / inked_area(strokes(tab, ".{map.name} .reading .truth"))
}

test "a small island on a pole looks huge in Mercator's close-up" {
  expect growth_in_close_up(islet_at(0, 90), :mercator) > 1000.0
}

test "a small island on a pole is drawn at its true size on Mollweide" {
  expect growth_in_close_up(islet_at(171, -89), :mollweide).is_near(1.0, 0.03)
}

test "a click on the part of the island that's past the pole doesn't move it" {
  tab = square_at(0, 90)
  drag_on(tab, "island", :polar, (170, 82), (170, 82))
  expect position(tab) == "90° N, 0°"
}
