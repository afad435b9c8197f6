// Lifting a land with its isles, turning an island, and sailing it home.
import test_tabs { BrowserTab, css, wait }
import ../geometry/projection { Projection }
import ../geometry/sphere { Place }
import ../testing/browser { drag_on, open_page, pad_of, point_to, spot, strokes }
import ../testing/drawn { is_inked, longest_jump, longest_side, middle_of }
import ../testing/island_page {
  facts, growths, ink, open_for_sailing, open_with, position, slide_to, turn,
}

with test_tabs

fn has_isle_near(tab: BrowserTab, latitude: F64, longitude: F64) -> Bool {
  ink(tab).any(shape => middle_of(shape).km_to(Place(longitude, latitude)) < 200.0)
}

test "each land is lifted where it lies, with its isles" {
  tab = open_page()
  for (land, area, corners, place) in [
    ("Hrimland", "4.74", "128", "71° N, 51° E"),
    ("Solmara", "50.7", "372", "0°, 51° E"),
    ("Norvane", "29.6", "272", "49° N, 122° W"),
    ("Vespera", "29.0", "296", "26° S, 94° W"),
    ("Ombria", "23.5", "246", "2° S, 141° E"),
    ("Farsouth", "8.91", "178", "85° S, 32° E"),
  ] {
    tab.click(land)
    expect facts(tab) == ["{area} million km²", corners] and position(tab) == place
    expect tab.texts(css("#island [aria-pressed=true]")) == [land]
    expect ink(tab) == strokes(tab, "#island .plate_carree .{land.lower_ascii()}")
  }
}

test "Vespera is split on the edge with no streak, and each close-up has all four parts" {
  tab = open_with("Vespera")
  slide_to(tab, 0, 180)
  expect tab.texts(css("#island .detail")).map(text => text.ends_with("split"))
    == [true, true, true, true, true, false]
  expect has_isle_near(tab, 0.0, 119.0) and has_isle_near(tab, -30.0, -138.0)
  expect growths(tab)[1] == "×1.05"
  for map in Projection.all {
    card = "#island .{map.name}"
    expect strokes(tab, "{card} .pad .island").all(shape => longest_side(shape) < 0.2)
    expect strokes(tab, "{card} .pad .shore").all(line => longest_jump(line) < 0.2)
    expect strokes(tab, "{card} .reading .island").size == 4
    expect strokes(tab, "{card} .reading .truth").size == 3
  }
}

test "a land is split when the edge cuts just an isle, but not when it passes between its coasts" {
  tab = open_with("Vespera")
  slide_to(tab, 0, -119)
  expect tab.count(css("#island .detail"), showing: "split") == 5
  slide_to(tab, 0, -127)
  expect tab.count(css("#island .detail"), showing: "split") == 0
  expect has_isle_near(tab, 0.0, 172.0)
}

test "Vespera on the North Pole covers that one, and not the South" {
  tab = open_with("Vespera")
  slide_to(tab, 90, 0)
  expect is_inked(ink(tab), (1.0, 1.56)) and not is_inked(ink(tab), (1.0, -1.56))
  expect growths(tab) == ["×3.91", "×∞", "×1.00", "×1.00", "×1.71", "×1.03"]
}

test "a land can be dragged by its isle, and its original stays" {
  tab = open_with("Vespera")
  original = strokes(tab, "#island .mercator .vespera")
  drag_on(tab, "island", :mercator, (-157, -12), (20, 10))
  expect has_isle_near(tab, 10.0, 20.0) and facts(tab) == ["29.0 million km²", "296"]
  expect strokes(tab, "#island .mercator .vespera") == original
}

test "a land that's lifted during a voyage or a drag stays on its original" {
  tab = open_with("Star")
  tab.click("North")
  wait(1s)
  tab.click("Ombria")
  wait(6s)
  expect position(tab) == "2° S, 141° E"

  tab.finger_down(pad_of("island", :mercator), spot(:mercator, 141, 0).0, 0.0)
  tab.press_in("Norvane", "enter")
  tab.cancel_touch()
  expect position(tab) == "49° N, 122° W"
}

test "Ombria turns clockwise with its isle, until another island is chosen" {
  tab = open_with("Ombria")
  slide_to(tab, 40, 0)
  expect growths(tab)[1] == "×3.75" and has_isle_near(tab, 68.0, -103.0)
  tab.type("Turn", "90")
  expect growths(tab)[1] == "×1.57" and has_isle_near(tab, 38.0, 77.0)
  expect facts(tab) == ["23.5 million km²", "246"]
  expect position(tab) == "40° N, 0°" and turn(tab) == "90°"
  tab.click("Cat")
  expect position(tab) == "40° N, 0°" and turn(tab) == "0°" and tab.value("Turn") == "0"
}

fn first_heading(tab: BrowserTab, selector: Str) -> F64 {
  [from, to, ..] = strokes(tab, selector)[0] else panic("it has no sides")
  (to.1 - from.1).atan2(to.0 - from.0).to_degrees()
}

test "the true outline in a close-up turns with the island" {
  tab = open_for_sailing()
  tab.type("Turn", "-70")

  // Each map is nearly true at this latitude, so both coasts leave the cat's ear the same way.
  for (map, latitude) in [("mercator", 0), ("polar", 90)] {
    slide_to(tab, latitude, 40)
    drawn = first_heading(tab, "#island .{map} .pad .shore")
    expect first_heading(tab, ".{map} .reading .truth").is_near(drawn, 1.0)
  }
}

test "a turned island is held by the spot that was pressed, even if it's turned again meanwhile" {
  tab = open_with("Ombria")
  slide_to(tab, 40, 0)
  tab.type("Turn", "90")
  point_to(tab, "island", :mercator, (77, 38))
  tab.pointer_down()
  point_to(tab, "island", :mercator, (-60, 10))
  expect has_isle_near(tab, 10.0, -60.0) and turn(tab) == "90°"
  tab.type("Turn", "10")
  point_to(tab, "island", :mercator, (-50, 30))
  expect has_isle_near(tab, 30.0, -50.0) and turn(tab) == "10°"
}

test "only a voyage home undoes the turn, and it puts a land back on its original" {
  tab = open_with("Norvane")
  tab.set_reduced_motion(each(false, true))
  tab.type("Turn", "-135")
  tab.click("Edge")
  wait(6s)
  expect position(tab) == "45° N, 180°" and turn(tab) == "−135°"
  tab.click("Home")
  wait(6s)
  expect position(tab) == "49° N, 122° W" and turn(tab) == "0°"
  expect ink(tab) == strokes(tab, "#island .plate_carree .norvane")
}

test "an island that's chosen on a land's way home goes to its own, unturned" {
  tab = open_with("Norvane")
  tab.type("Turn", "120")
  tab.click("Home")
  wait(1s)
  tab.click("Cat")
  wait(1s)
  expect turn(tab) == "0°"
  wait(6s)
  expect position(tab) == "0°, 28° W" and turn(tab) == "0°"
}

test "the Turn slider takes over from a voyage home" {
  tab = open_with("Star")
  tab.click("Home")
  wait(1s)
  tab.type("Turn", "45")
  wait(6s)
  expect turn(tab) == "45°"
}
