import test_tabs { BrowserTab, css, open_blank_tab, open_tab, wait }
import ../testing/browser { open_page, scroll_chapters, strokes }
import ../testing/drawn { inked_area }

with test_tabs

fn caption(tab: BrowserTab) -> Text { tab.texts(css("#stage-caption"))[0] }

fn solmara(tab: BrowserTab) -> Text? { tab.attribute(css("#stage .solmara"), "d") }

test "scrolling unrolls the globe into each map, which is labeled only once it has settled" {
  tab = open_tab("/")
  var captions: List<Text> = [caption(tab)], pictures = Set.of([solmara(tab)])
  for _ in 0..12 {
    scroll_chapters(tab, 0.5)
    captions.push(caption(tab))
    pictures.add(solmara(tab))
  }

  expect pictures.size == 13
  expect captions == [
    "The globe", "Unrolling…", "Plate carrée Keeps neither", "Between maps…",
    "Mercator Keeps angles", "Between maps…", "Gall–Peters Keeps areas", "Between maps…",
    "Mollweide Keeps areas", "Between maps…", "Winkel tripel Keeps neither", "Between maps…",
    "Polar equidistant Keeps neither",
  ]
}

test "Hrimland's share is true on just the maps that keep areas" {
  shares = open_tab("/").texts(css(".bar b")).chunks(2).map(pair => pair.join(" to "))
  expect shares
    == ["9.4% to 28%", "9.4% to 94%", "9.4% to 9.4%", "9.4% to 9.4%", "9.4% to 18%", "9.4% to 5.8%"]
}

test "a link to a chapter opens on its map" {
  tab = open_tab("/#mollweide")
  _ = tab.bounding_box(css("#stage"))
  wait(200ms)
  expect caption(tab) == "Mollweide Keeps areas"
}

test "the globe turns by itself until it's touched" {
  tab = open_tab("/")
  at_first = solmara(tab)
  wait(100ms)
  expect solmara(tab) != at_first
  tab.click(css("#stage"))
  touched = solmara(tab)
  wait(100ms)
  expect solmara(tab) == touched
}

test "the globe stays still for a reader who asks for less motion" {
  tab = open_blank_tab()
  tab.set_reduced_motion(true)
  tab.visit("/")
  at_first = solmara(tab)
  wait(100ms)
  expect solmara(tab) == at_first
}

test "however the globe was spun, it unrolls into the same map that the experiments use" {
  tab = open_tab("/")
  wait(100ms)
  scroll_chapters(tab, 2.0)
  expect solmara(tab) == tab.attribute(css("#island .mercator .solmara"), "d")
}

test "on Gall–Peters, every circle takes the ink of one that's 1,200 km wide" {
  tab = open_tab("/")
  scroll_chapters(tab, 3.0)
  circles = strokes(tab, "#stage .circles")
  expect circles.size == 30

  // Each is drawn with 30 sides, so it covers 15 sin(12°) (600 / 6,371)².
  for i in 0..30 {
    expect inked_area(circles[i..i + 1]).is_near(0.02766, 0.0001)
  }
}

test "the keys can stop the globe" {
  tab = open_tab("/")
  for _ in 0..3 { tab.press("tab") }
  stopped = solmara(tab)
  wait(100ms)
  expect tab.is_focused(css("#stage")) and solmara(tab) == stopped
}

fn names_on_globe(tab: BrowserTab) -> List<Text> { tab.texts(css("#stage text")) }

test "either arrow key shows all the lands that dragging the globe that way does, in that order" {
  set_time_limit(120s)
  (key, way) = each(("left", -1.0), ("right", 1.0))
  (dragged, keyed) = (open_page(), open_page())
  var by_drag = Set<Text>(), by_key = Set<Text>()
  for _ in 0..24 {
    dragged.point_at(css("#stage"), 0.0, 0.0)
    dragged.pointer_down()
    dragged.point_at(css("#stage"), 2500.0 * way, 0.0)
    dragged.pointer_up()
    keyed.press(key)
    for name in names_on_globe(dragged) { by_drag.add(name) }
    for name in names_on_globe(keyed) { by_key.add(name) }
  }

  expect by_drag.size == 5
  expect by_key.keys() == by_drag.keys()
}
