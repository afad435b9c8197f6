import test_tabs { BrowserTab, css, open_tab, wait }
import ./testing/browser { holds, open_page, pad_of }
import ./testing/island_page { facts, open_for_sailing, position }
import ./testing/string_page { length }

with test_tabs

test "each map has the right label wherever it's named" {
  tab = open_tab("/")
  for selector in [".chapter .title", "#island .map header", "#string .map header"] {
    expect tab.texts(css(selector)) == [
      "Plate carrée Keeps neither", "Mercator Keeps angles", "Gall–Peters Keeps areas",
      "Mollweide Keeps areas", "Winkel tripel Keeps neither", "Polar equidistant Keeps neither",
    ]
  }
}

test "the page fits a phone, a tablet and a laptop" {
  tab = open_page()
  for (width, height) in [(340, 700), (820, 1180), (844, 390), (1050, 700)] {
    tab.resize(width, height)
    expect not tab.overflows_horizontally(css("html"))
  }
}

test "the link to an experiment brings all six maps into a laptop's window" {
  tab = open_page()
  tab.click(css("nav a", text: "Slide an island"))
  for box in tab.bounding_boxes(css("#island .map")) {
    expect box.y >= 0.0 and box.y + box.height <= 800.0
  }
}

test "on a phone, a map that's enlarged stays in view" {
  tab = open_page()
  tab.resize(390, 700)
  tab.click(css("#island .polar button"))
  wait(100ms)
  box = tab.bounding_box(css("#island .polar"))
  expect box.width > 350.0 and box.y > -1.0 and box.y + box.height < 701.0
}

test "the README's example runs as shown" {
  tab = open_for_sailing()
  tab.click(css("nav a", text: "Slide an island"))
  tab.click("Square")
  expect facts(tab) == ["5.56 million km²", "4"]
  tab.click("North")
  wait(6s)
  expect position(tab) == "60° N, 28° W" and facts(tab) == ["5.56 million km²", "4"]
  expect tab.texts(css(".apparent"))[1..4] == [
    "×4.33 looks like 24.1 million km²",
    "×1.00 looks like 5.56 million km²",
    "×1.00 looks like 5.56 million km²",
  ]
}

test "a right-click on a map moves neither the island nor a pin" {
  tab = open_page()
  for bench in ["island", "string"] { tab.right_click(pad_of(bench, :mercator)) }
  expect position(tab) == "0°, 28° W" and length(tab) == "10,890 km"
}

test "clicking about at random never breaks the page" {
  set_time_limit(240s)
  tab = open_page()
  tab.set_frame_rate(2)
  tab.run_random_steps(40)
}

// This has every button, and about the longest readings that there are.
fn busiest_page() -> BrowserTab {
  tab = open_page()
  tab.resize(1366, 768)
  tab.store(:local, "island", `{"dots":[{"x":270,"y":270},{"x":330,"y":270},{"x":270,"y":330}]}`)
  for button in ["Yours", "Leave a copy", "Solmara"] { tab.click(button) }
  tab.type("Longitude", "180")
  tab.type("Latitude", "54")
  tab.click(css("nav a", text: "Slide an island"))
  tab
}

test "the globe, the controls and the six maps fit a laptop's window while she compares" {
  tab = busiest_page()
  for box in tab.bounding_boxes(css("#island .map, #island .globe, #island .controls")) {
    expect box.y >= 0.0 and box.y + box.height <= 768.0 and box.height > 180.0
  }
}

test "a reading with a share stays off its map and inside its card, at any width" {
  set_time_limit(120s)
  tab = busiest_page()
  for width in [390, 820, 1050, 1200, 1366, 1920] {
    tab.resize(width, 768)
    expect not tab.overflows_horizontally(css("html"))
    cards = tab.bounding_boxes(css("#island .map"))
    pictures = tab.bounding_boxes(css("#island .picture"))
    for i, words in tab.bounding_boxes(css("#island .reading > div")) {
      map = pictures[i]
      expect words.y >= map.y + map.height or words.x >= map.x + map.width
      expect words.y + words.height <= cards[i].y + cards[i].height
    }
  }
}

fn expect_readings_inside(tab: BrowserTab, bench: Str) {
  (cards, pictures) =
    (tab.bounding_boxes(css("#{bench} .map")), tab.bounding_boxes(css("#{bench} .picture")))
  lines = tab.bounding_boxes(css("#{bench} .reading p"))
  for i, line in lines {
    owner = i * cards.size / lines.size
    expect holds(cards[owner], line) and not line.overlaps(pictures[owner])
  }

  expect not tab.overflows_horizontally(css("html, .reading p"))
}

test "on a narrow phone, the readings across the edge are inside their cards" {
  (width, height) = each((320, 568), (360, 740))
  tab = open_page()
  tab.resize(width, height)
  tab.set_reduced_motion(true)
  tab.tap("Across the edge")
  expect tab.texts(css("#string .detail")).map(text => text.words().list().reversed()[1])
    == ["23,960", "23,880", "24,030", "23,890", "23,190", "9,040"]
  expect_readings_inside(tab, "string")

  tab.press_in("Lay Hrimland on Solmara", "enter")
  tab.type("Latitude", "70")
  tab.type("Longitude", "178")
  expect tab.texts(css("#island .plate_carree .detail")) == ["Angles off by up to 92° · split"]
  expect_readings_inside(tab, "island")
}

// The widths fall on both sides of each change in a reading's layout. This gives the heights of the
// maps and their cards at each one.
fn expect_readings_inside_at_every_width(tab: BrowserTab) -> List<List<F64>> {
  widths = [320, 340, 360, 375, 390, 412, 430, 480, 590, 700, 720, 840, 900, 1050, 1240, 1366, 1920]
  widths.map(width => {
    tab.resize(width, 768)
    for bench in ["island", "string"] { expect_readings_inside(tab, bench) }
    tab.bounding_boxes(css(".map, .map .picture")).map(box => box.height.round())
  })
}

test "at any width, the longest readings are inside their cards, and resize no map" {
  set_time_limit(300s)
  (large, other) =
    each(("mercator", "Nothing"), ("mercator", "Farsouth"), ("mollweide", "Farsouth"))
  tab = busiest_page()
  if large != "mercator" {
    for bench in ["island", "string"] { tab.press_in(css("#{bench} .{large} button"), "enter") }
  }

  tab.type("Compare with", other)
  tab.click("Square")
  tab.type("Longitude", "0")
  tab.click("Along the equator")
  with_short_readings = expect_readings_inside_at_every_width(tab)

  tab.press_in(css("#string summary"), "enter")
  for (slider, degrees) in [("From: longitude", "180"), ("To: longitude", "-179")] {
    tab.type(slider, degrees)
  }

  tab.press_in(css("#string summary"), "enter")
  expect tab.has_text(css("#string .mercator .detail"), "35,764% longer")
  for (island, latitude) in [("Solmara", "56"), ("Yours", "86")] {
    tab.click(island)
    tab.type("Longitude", "180")
    tab.type("Latitude", latitude)
    expect tab.texts(css("#island .mercator .detail")) == ["Angles are true · runs off the map"]
    expect expect_readings_inside_at_every_width(tab) == with_short_readings
  }
}
