import test_tabs { BrowserTab, css, wait }
import ../geometry/projection { Projection }
import ../testing/browser { drag_on, pad_of, point_to, spot, strokes }
import ../testing/drawn { inked_area }
import ../testing/island_page {
  facts, growths, open_for_sailing, open_with, position, slide_to, turn,
}

with test_tabs

// No ready-made island has this one's area or its five corners, so a swap for any of them shows.
// It's a square with a quarter cut out. A square that's 2h across covers 4 asin(h² / (h² + R²)).
const pennant = `{"dots":[{"x":100,"y":100},{"x":500,"y":100},{"x":300,"y":300},{"x":500,"y":500},{"x":100,"y":500}]}`

const pennant_area = 0.178090

fn open_pennant() -> BrowserTab {
  tab = open_for_sailing()
  tab.store(:local, "island", pennant)
  tab.click("Yours")
  tab
}

fn expect_pennant(tab: BrowserTab) {
  expect facts(tab) == ["7.23 million km²", "5"]
  expect tab.attribute("Yours", "aria-pressed") == "true"
  expect inked_area(strokes(tab, "#island .gall_peters .pad .island")).is_near(pennant_area, 0.001)
}

test "a drag keeps her island, on every map and on the globe" {
  tab = open_pennant()
  for map in Projection.all {
    drag_on(tab, "island", map, (60, -20), (175, 70))
    expect position(tab) == "70° N, 175° E"
    expect_pennant(tab)
    tab.type("Longitude", "-90")
  }

  wait(1s)
  tab.point_at(css("#island .globe .pad"), 0.0, 0.0)
  tab.pointer_down()
  tab.point_at(css("#island .globe .pad"), 0.0, 5000.0)
  tab.pointer_up()
  expect position(tab) == "40° N, 90° W"
  expect_pennant(tab)
}

test "a canceled drag puts her own island back" {
  tab = open_pennant()
  (pad, (x, y)) = (pad_of("island", :mercator), spot(:mercator, 100, 60))
  tab.finger_down(pad, spot(:mercator, -28, 0).0, 0.0)
  tab.finger_move(pad, x, y)
  expect position(tab) == "60° N, 100° E"
  expect_pennant(tab)
  tab.cancel_touch()
  expect position(tab) == "0°, 28° W"
  expect_pennant(tab)
}

test "the sliders keep her island, right up to their ends" {
  tab = open_pennant()
  for (slider, degrees) in [
    ("Longitude", "180"), ("Latitude", "90"), ("Longitude", "-180"), ("Latitude", "-90"),
    ("Turn", "180"), ("Turn", "-180"),
  ] {
    tab.type(slider, degrees)
    expect_pennant(tab)
  }

  expect position(tab) == "90° S, 180°"
}

const tour = [
  ("North", "60° N, 28° W"), ("Pole", "90° N, 28° W"), ("Edge", "45° N, 180°"),
  ("Equator", "0°, 180°"), ("Home", "0°, 28° W"),
]

test "a voyage keeps her island at every frame" {
  set_time_limit(120s)
  tab = open_pennant()
  for (button, arrival) in tour {
    tab.click(button)
    for _ in 0..24 {
      wait(250ms)
      expect_pennant(tab)
    }

    expect position(tab) == arrival
  }
}

test "with less motion, a voyage arrives at once and keeps her island" {
  tab = open_pennant()
  tab.set_reduced_motion(true)
  for (button, arrival) in tour {
    tab.click(button)
    expect position(tab) == arrival
    expect_pennant(tab)
  }
}

test "an island that's chosen during a drag or a voyage isn't swapped back when that ends" {
  tab = open_pennant()
  tab.click("Star")
  tab.finger_down(pad_of("island", :mercator), spot(:mercator, -28, 0).0, 0.0)
  tab.press_in("Yours", "enter")
  tab.cancel_touch()
  expect_pennant(tab)

  tab.click("Star")
  tab.click("North")
  wait(1s)
  tab.click("Yours")
  wait(5s)
  expect position(tab) == "60° N, 28° W"
  expect_pennant(tab)
}

test "a press that doesn't move leaves the island where it is, wherever it's held" {
  set_time_limit(120s)
  tab = open_pennant()
  for latitude in [-90, -82, 0, 70, 82, 90] {
    tab.type("Latitude", "{latitude}")
    (before, frame) = (position(tab), sphere.Frame.at(Place(-28.0, F64(latitude))))
    for (east, north) in [(-9.0, 12.0), (9.0, 12.0), (-9.0, 1.0), (-9.0, -12.0), (9.0, -12.0)] {
      held = Place.under(frame.to_world(Place(east, north).vector()))
      at = (held.longitude.to_int_clamped(), held.latitude.to_int_clamped())
      drag_on(tab, "island", :polar, at, at)
      expect position(tab) == before
    }
  }
}

fn on_phone_with(island: Str) -> BrowserTab {
  tab = open_with(island)
  tab.resize(390, 844)
  tab
}

// Swipes up from a point of `target`, and checks that the page did scroll.
fn scroll_from(tab: BrowserTab, target: Str, at: (F64, F64), rise: F64) {
  tab.finger_down(target, at.0, at.1)
  top = tab.bounding_box(target).y
  tab.finger_move(target, at.0, at.1 - rise)
  tab.finger_up()
  expect tab.bounding_box(target).y < top
}

fn scroll_from_sea(tab: BrowserTab) {
  scroll_from(tab, pad_of("island", :mercator), spot(:mercator, -20, -55), 30_000.0)
}

test "Hrimland reaches Solmara though she scrolls on to the other maps" {
  tab = open_for_sailing()
  tab.resize(390, 844)

  // The story's picture covers the top half of the screen.
  tab.focus("Lay Hrimland on Solmara")
  tab.scroll_by(css("#stage"), 0.0, -200.0)
  tab.tap("Lay Hrimland on Solmara")
  wait(2500ms)
  expect position(tab) != "0°, 51° E"
  scroll_from_sea(tab)
  wait(6s)
  expect position(tab) == "0°, 51° E" and growths(tab)[1] == "×1.01"
  expect tab.texts(css("#island .mercator .share")) == ["Looks 8.5% of Solmara"]
}

fn ombria_halfway_home() -> BrowserTab {
  tab = on_phone_with("Ombria")
  tab.type("Turn", "90")
  slide_to(tab, 40, 0)
  tab.tap("Home")
  wait(2500ms)
  expect turn(tab) != "90°" and turn(tab) != "0°"
  tab
}

test "Ombria gets home, and loses its turn, though she scrolls" {
  tab = ombria_halfway_home()
  scroll_from_sea(tab)
  wait(6s)
  expect position(tab) == "2° S, 141° E" and turn(tab) == "0°"
}

test "a finger's tap or drag ends a voyage, and a later scroll doesn't bring it back" {
  tab = ombria_halfway_home()
  (pad, sea, was_turned) = (pad_of("island", :mercator), spot(:mercator, -100, -40), turn(tab))
  if each("tap", "drag") == "tap" {
    tab.finger_down(pad, sea.0, sea.1)
  } else {
    longitude = tab.value("Longitude").to_int() else panic("it isn't a number")
    latitude = tab.value("Latitude").to_int() else panic("it isn't a number")
    held = spot(:mercator, longitude, latitude)
    tab.finger_down(pad, held.0, held.1)
    tab.finger_move(pad, sea.0, sea.1)
  }

  tab.finger_up()
  dropped_at = position(tab)
  expect dropped_at.starts_with("40° S, 10")
  scroll_from_sea(tab)
  wait(6s)
  expect position(tab) == dropped_at and turn(tab) == was_turned
}

test "a swipe that starts on a slider only scrolls" {
  tab = on_phone_with("Square")
  scroll_from(tab, "Latitude", (20.0, 12.0), 150.0)
  expect position(tab) == "0°, 28° W" and tab.value("Latitude") == "0"
}

// Each picture and slider, with a point of it that's clear of the island, and how far to swipe.
fn places_to_swipe() -> List<(Text, (F64, F64), F64)> {
  Projection.all.map(map => (pad_of("island", map), spot(map, -150, -40), 25_000.0))
    + [(css("#island .globe .pad"), (-7000.0, 5000.0), 15_000.0)]
    + ["Latitude", "Longitude", "Turn"].map(slider => (Text(slider), (20.0, 12.0), 150.0))
}

test "wherever a scroll starts, and whenever, the island ends up as it would without one" {
  set_time_limit(300s)
  (button, lead, arrival) = each(
    ("Leave a copy", 0s, "10° N, 60° E, 70°"),
    ("North", 0s, "60° N, 60° E, 70°"),
    ("Home", 2s, "0°, 28° W, 0°"),
  )
  tab = on_phone_with("Square")
  for (target, at, rise) in places_to_swipe() {
    slide_to(tab, 10, 60)
    tab.type("Turn", "70")
    tab.tap(button)
    wait(lead)
    scroll_from(tab, target, at, rise)
    wait(6s)
    expect (target, "{position(tab)}, {turn(tab)}") == (target, arrival)
  }
}

test "a scroll undoes nothing that she asked for while her finger rested on the sea" {
  set_time_limit(240s)
  (control, arrival) = each(
    ("North", "60° N, 70° E, 45°"),
    ("Latitude", "30° N, 70° E, 45°"),
    ("Turn", "19° N, 70° E, 30°"),
    ("Star", "0°, 28° W, 0°"),
  )
  tab = ombria_halfway_home()
  (pad, (x, y)) = (pad_of("island", :mercator), spot(:mercator, -20, -55))
  tab.finger_down(pad, x, y)
  if control is "Latitude" | "Turn" {
    tab.type(control, "30")
  } else {
    tab.press_in(control, "enter")
  }

  wait(each(1s, 6s))
  tab.finger_move(pad, x, y - 30_000.0)
  tab.finger_up()
  wait(6s)
  expect "{position(tab)}, {turn(tab)}" == arrival
}

test "a finger moves a slider as it slides, or when it lifts from a tap, and that ends a voyage" {
  tab = ombria_halfway_home()
  box = tab.bounding_box("Turn")
  if each("tap", "slide") == "tap" {
    tab.finger_down("Turn", box.width - 2.0, 12.0)
    tab.finger_up()
  } else {
    tab.finger_down("Turn", 20.0, 12.0)
    tab.finger_move("Turn", box.width, 12.0)
  }

  wait(6s)
  expect position(tab) == "19° N, 70° E" and turn(tab) == "180°"
}

test "a voyage that replaces one home keeps what's left of the turn" {
  tab = open_with("Square")
  slide_to(tab, 10, 60)
  tab.type("Turn", "70")
  tab.click("Home")
  wait(2500ms)
  expect position(tab) == "5° N, 16° E" and turn(tab) == "35°"
  tab.click("North")
  wait(6s)
  expect position(tab) == "60° N, 16° E" and turn(tab) == "35°"
}

fn rest_finger_on_sea(tab: BrowserTab) {
  (x, y) = spot(:mercator, -20, -55)
  tab.finger_down(pad_of("island", :mercator), x, y)
}

test "an island that's chosen while a finger rests on the sea waits, and then sails on" {
  tab = open_with("Square")
  tab.click("North")
  wait(2500ms)
  rest_finger_on_sea(tab)
  tab.press_in("Star", "enter")
  wait(6s)
  expect position(tab) == "30° N, 28° W"
  tab.cancel_touch()
  wait(6s)
  expect position(tab) == "60° N, 28° W" and facts(tab) == ["4.58 million km²", "10"]
}

test "an island that's chosen on a land's way home waits under a finger too" {
  tab = ombria_halfway_home()
  rest_finger_on_sea(tab)
  tab.press_in("Star", "enter")
  wait(6s)
  expect position(tab) == "19° N, 70° E"
  tab.cancel_touch()
  wait(6s)
  expect position(tab) == "0°, 28° W"
}

test "a voyage that's asked for during a press sets off at once, and waits if she then drags" {
  tab = open_with("Square")
  point_to(tab, "island", :mercator, (-28, 0))
  tab.pointer_down()
  tab.press_in("North", "enter")
  wait(2500ms)
  expect position(tab) == "30° N, 28° W"
  point_to(tab, "island", :mercator, (40, -20))
  wait(6s)
  expect position(tab) == "20° S, 40° E"
}
