import test_tabs { BrowserTab, css, wait }
import ../geometry/projection { Projection }
import ../testing/browser { drag_on, pad_of, spot, strokes }
import ../testing/island_page { growths, ink, open_for_sailing, open_with, position, turn }

with test_tabs

fn truly(tab: BrowserTab) -> Text { tab.texts(css(".truly")).join("") }

fn shares(tab: BrowserTab) -> List<Text> { tab.texts(css(".share")) }

// What the maps should say, with a dash for one that can't compare.
fn looks(percents: Str, other: Str) -> List<Text> {
  percents.words().list().map(percent => {
    if percent == "-" { "Can't be compared here" } else { "Looks {percent}% of {other}" }
  })
}

test "each land is all of its own original, but for Farsouth on Mercator" {
  tab = open_for_sailing()
  expect truly(tab) == "" and shares(tab) == [] and tab.value("Compare with") == "nothing"
  for land in Land.all {
    tab.click(land.title)
    tab.type("Compare with", land.title)
    on_mercator = if land == :farsouth { "-" } else { "100" }
    expect truly(tab) == "Truly 100% of {land.title}"
    expect shares(tab) == looks("100 {on_mercator} 100 100 100 100", land.title)
  }
}

test "Mercator can't compare an ordinary island with an endless land" {
  tab = open_with("Hrimland")
  tab.type("Compare with", "Farsouth")
  expect growths(tab)[1] == "×11.2" and shares(tab)[1] == "Can't be compared here"
}

test "Hrimland looks as big beside Solmara as the story's bars say" {
  tab = open_with("Hrimland")
  tab.type("Compare with", "Solmara")
  expect truly(tab) == "Truly 9.4% of Solmara"
  expect shares(tab) == looks("28 94 9.4 9.4 18 5.8", "Solmara")
  expect shares(tab) == tab.texts(css(".bar:last-child b")).map(bar => "Looks {bar} of Solmara")
}

test "the land is outlined over the island on the globe and the six maps, and nowhere else" {
  tab = open_with("Solmara")
  tab.type("Compare with", "Solmara")
  wait(1s)
  expect tab.count(css(".compared")) == 7 and tab.count(css("#island .handle ~ .compared")) == 7
  for picture in Projection.all.map(map => map.name) + ["globe"] {
    outline = strokes(tab, "#island .{picture} .compared")
    expect outline.size == 2 and outline == strokes(tab, "#island .{picture} .solmara + .coast")
  }
}

fn sail(tab: BrowserTab, button: Str) {
  tab.click(button)
  wait(6s)
}

fn expect_hrimland_on_solmara(tab: BrowserTab) {
  expect position(tab) == "0°, 51° E" and growths(tab)[1] == "×1.01"
  expect truly(tab) == "Truly 9.4% of Solmara"
  expect shares(tab) == looks("8.9 8.5 9.4 9.4 9.1 8.9", "Solmara")
}

test "Hrimland shrinks when it's laid on Solmara, and swells again at home" {
  tab = open_with("Hrimland")
  expect tab.is_disabled("Lay it on top")
  tab.type("Compare with", "Solmara")
  sail(tab, "Lay it on top")
  expect_hrimland_on_solmara(tab)
  sail(tab, "Home")
  expect shares(tab) == looks("28 94 9.4 9.4 18 5.8", "Solmara") and growths(tab)[1] == "×11.2"
}

test "Solmara covers the North Pole when it's laid on Hrimland" {
  tab = open_with("Solmara")
  tab.type("Compare with", "Hrimland")
  sail(tab, "Lay it on top")
  expect truly(tab) == "Truly 1,069% of Hrimland" and growths(tab)[1] == "×∞"
  expect shares(tab) == looks("962 - 1,069 1,069 940 1,114", "Hrimland")
  expect strokes(tab, "#island .mercator .handle ~ .compared")
    == strokes(tab, "#island .mercator .hrimland + .coast")
}

test "Hrimland still ends on Solmara if it's compared with another land on the way" {
  tab = open_with("Hrimland")
  tab.set_frame_rate(10)
  tab.type("Compare with", "Solmara")
  tab.click("Lay it on top")
  wait(1s)
  expect position(tab) != "0°, 51° E"
  tab.type("Compare with", "Norvane")
  wait(2s)
  expect position(tab) == "0°, 51° E" and truly(tab) == "Truly 16% of Norvane"
  expect shares(tab) == looks("11 7.0 16 16 13 22", "Norvane")
}

test "Norvane looks its true share on every map once it's laid on Vespera" {
  tab = open_with("Norvane")
  tab.type("Compare with", "Vespera")
  expect truly(tab) == "Truly 102% of Vespera"
  expect shares(tab) == looks("134 180 102 102 115 50", "Vespera")
  sail(tab, "Lay it on top")
  expect position(tab) == "26° S, 94° W"
  expect shares(tab) == looks("102 102 102 102 102 102", "Vespera")
}

test "a copy stays as the island sails off or is replaced, and goes when Nothing is picked" {
  tab = open_with("Square")
  square = ink(tab)
  tab.click("Leave a copy")
  expect tab.value("Compare with") == "copy" and tab.count(css(".copy")) == 7
  sail(tab, "North")
  expect truly(tab) == "Truly 100% of the copy"
  expect shares(tab) == looks("203 428 100 100 152 67", "the copy")

  tab.click("Hrimland")
  expect strokes(tab, ".plate_carree .copy") == square
  expect truly(tab) == "Truly 85% of the copy" and shares(tab)[1] == "Looks 945% of the copy"

  tab.type("Compare with", "Nothing")
  expect tab.count(css(".copy, .compared")) == 0 and truly(tab) == "" and shares(tab) == []
}

test "a second copy replaces the first, turn and all, and a land replaces that" {
  tab = open_for_sailing()
  tab.click("Leave a copy")
  tab.click("Ombria")
  tab.type("Turn", "60")
  tab.click("Leave a copy")
  expect strokes(tab, ".plate_carree .copy") == ink(tab) and truly(tab) == "Truly 100% of the copy"
  tab.type("Compare with", "Norvane")
  expect tab.count(css(".copy")) == 0 and truly(tab) == "Truly 79% of Norvane"
}

fn what_lies_still(tab: BrowserTab) -> List<Text?> {
  (Land.all.map(land => land.name) + ["copy", "compared"]).map(
    name => tab.attribute(css("#island .mercator .{name}"), "d")
  )
}

test "no kind of move changes the copy, the lands, or the share that's true" {
  set_time_limit(120s)
  tab = open_with("Square")
  tab.click("Leave a copy")
  tab.click("Hrimland")
  before = what_lies_still(tab)
  for move in ["Turn", "Latitude", "Longitude", "drag", "Pole", "Edge", "Lay it on top", "Home"] {
    was = ink(tab)
    match move {
      "Turn" | "Latitude" | "Longitude" => tab.type(move, "-50")
      "drag" => drag_on(tab, "island", :mollweide, (-50, -50), (100, 30))
      else => sail(tab, move)
    }

    expect ink(tab) != was and what_lies_still(tab) == before
    expect truly(tab) == "Truly 85% of the copy" and shares(tab)[2..4] == looks("85 85", "the copy")
    if move == "Lay it on top" { expect position(tab) == "0°, 28° W" and turn(tab) == "−50°" }
  }
}

test "the story's button lifts Hrimland and sails it to Solmara, whatever she was doing" {
  tab = open_with("Star")
  tab.type("Turn", "50")
  for button in ["Leave a copy", "Home", "Lay Hrimland on Solmara"] { tab.click(button) }
  expect position(tab) == "71° N, 51° E" and shares(tab)[1] == "Looks 94% of Solmara"
  wait(3s)
  expect position(tab) != "71° N, 51° E" and position(tab) != "0°, 51° E"
  wait(3s)
  expect_hrimland_on_solmara(tab)
  expect turn(tab) == "0°" and tab.value("Compare with") == "solmara"
}

test "with less motion, the story's button arrives at once" {
  tab = open_for_sailing()
  tab.set_reduced_motion(true)
  tab.click(css(".story button"))
  expect_hrimland_on_solmara(tab)
}

test "the story's button brings the large map into view, and takes the keys along" {
  (width, height) = each((1366, 768), (390, 700), (820, 1180))
  tab = open_for_sailing()
  tab.resize(width, height)
  tab.press_in(css("#mercator button"), "enter")
  wait(250ms)
  box = tab.bounding_box(css("#island .large"))
  expect box.y > -1.0 and box.y + box.height < F64(height) + 1.0
  expect tab.is_focused(css("#island .large"))
}

test "the keys alone can lift, turn, compare and lay on top" {
  tab = open_for_sailing()
  tab.set_reduced_motion(true)
  tab.press_in("Solmara", "enter")
  tab.press_in("Turn", "left")
  tab.press_in("Compare with", "down")
  for key in ["tab", "tab", "enter"] { tab.press(key) }
  expect position(tab) == "71° N, 51° E" and turn(tab) == "−1°"
  expect truly(tab) == "Truly 1,069% of Hrimland"
}

test "a finger can take a land by a spot that's under the other's outline" {
  tab = open_for_sailing()
  tab.resize(390, 800)
  for button in ["Square", "Leave a copy", "Solmara", "Lay it on top"] { tab.tap(button) }
  wait(6s)

  // The square's top side is at 10.7° north.
  (pad, from, to) =
    (pad_of("island", :mercator), spot(:mercator, -28, 11), spot(:mercator, -28, 51))
  tab.finger_down(pad, from.0, from.1)
  tab.finger_move(pad, to.0, to.1)
  tab.finger_up()
  expect position(tab) == "40° N, 28° W"
}

test "the name of the land that's compared with is over the island, on whichever map is large" {
  tab = open_with("Solmara")
  (names, on_top) = (css("#island text"), css("#island .large .compared ~ text.haloed"))
  name = css("#island text", text: "Hrimland")
  was_at = (tab.attribute(name, "x"), tab.attribute(name, "y"))
  tab.type("Compare with", "Hrimland")
  sail(tab, "Lay it on top")
  expect tab.texts(on_top) == ["Hrimland"] and tab.count(names) == 6
  expect (tab.attribute(name, "x"), tab.attribute(name, "y")) == was_at
  tab.click(css("#island .polar button"))
  expect tab.texts(on_top) == ["Hrimland"] and tab.count(names) == 6
  tab.click("Leave a copy")
  expect tab.texts(on_top) == [] and tab.count(names) == 6
}

test "a finger can take a land by a spot that's under the other's name" {
  tab = open_with("Solmara")
  tab.resize(390, 800)
  tab.type("Compare with", "Solmara")
  (pad, from, to) = (pad_of("island", :mercator), spot(:mercator, 51, 17), spot(:mercator, 51, 57))
  tab.finger_down(pad, from.0, from.1)
  tab.finger_move(pad, to.0, to.1)
  tab.finger_up()

  // The spot was 0.4° east of Solmara's center, and that distance is 0.7° this far north.
  expect position(tab) == "40° N, 50° E"
}
