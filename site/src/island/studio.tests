import random
import test_tabs { BoundingBox, BrowserTab, css }
import ../testing/browser { drag_on, holds, open_page }
import ../testing/island_page { facts }

with test_tabs

const small_square = [(250.0, 250.0), (350.0, 250.0), (350.0, 350.0), (250.0, 350.0)]

fn open_studio() -> BrowserTab {
  tab = open_page()
  tab.click("Draw your own island")
  tab
}

fn click_corners(tab: BrowserTab, corners: [(F64, F64)]) {
  for (x, y) in corners {
    tab.point_at(css("#board"), x, y)
    tab.pointer_down()
    tab.pointer_up()
  }
}

fn status(tab: BrowserTab) -> Text { tab.texts(css("dialog [role=status]"))[0] }

test "a drawn island keeps its area and its corners on the way to the pole" {
  tab = open_studio()
  click_corners(tab, small_square)
  expect status(tab) == "637,000 km², with 4 corners."
  tab.click("Launch")
  expect facts(tab) == ["637,000 km²", "4"]
  drag_on(tab, "island", :mercator, (-28, 0), (179, 80))
  expect facts(tab) == ["637,000 km²", "4"]
  expect tab.texts(css(".mollweide .apparent")) == ["×1.00 looks like 637,000 km²"]
}

test "a traced coast is one step to undo" {
  tab = open_studio()
  tab.point_at(css("#board"), 250.0, 250.0)
  tab.pointer_down()
  for (x, y) in small_square { tab.point_at(css("#board"), x, y) }
  tab.pointer_up()
  tab.click("Clear")
  tab.click("Undo")
  expect status(tab) == "637,000 km², with 4 corners."
  tab.click("Undo")
  expect status(tab) == "An island needs at least three corners."
  expect tab.is_disabled("Launch") and tab.is_disabled("Undo")
}

test "a crossed coast or a speck can't be launched" {
  tab = open_studio()
  click_corners(tab, [(100.0, 100.0), (130.0, 100.0), (100.0, 130.0), (500.0, 500.0)])
  expect status(tab).starts_with("The coast crosses itself.") and tab.is_disabled("Launch")
  tab.click("Undo")
  expect status(tab).starts_with("Make it bigger") and tab.is_disabled("Launch")
}

test "an island can be drawn with the keys" {
  tab = open_studio()
  tab.focus(css("#board"))
  for key in "enter right right right enter up up up enter".words() { tab.press(key) }
  expect tab.attribute(css("#board polygon"), "points") == "300,300 375,300 375,225"
  expect tab.is_enabled("Launch")
}

test "closing the dialog keeps the sketch, and leaves the island alone" {
  tab = open_studio()
  click_corners(tab, small_square)
  tab.press("escape")
  expect facts(tab)[1] == "32"
  tab.click("Draw your own island")
  expect status(tab) == "637,000 km², with 4 corners."
}

test "a stroke that's interrupted is dropped" {
  tab = open_studio()
  tab.finger_down(css("#board"), 100.0, 100.0)
  tab.finger_move(css("#board"), 400.0, 100.0)
  expect tab.count(css("#board circle")) > 1
  tab.cancel_touch()
  expect tab.count(css("#board circle")) == 0
}

test "a right-click or a second finger adds no corner" {
  tab = open_studio()
  tab.right_click(css("#board"))
  expect tab.count(css("#board circle")) == 0
  tab.finger_down(css("#board"), 100.0, 100.0)
  tab.finger_down(css("#board"), 400.0, 100.0, finger: 2)
  tab.finger_move(css("#board"), 400.0, 400.0, finger: 2)
  tab.finger_up(finger: 2)
  tab.finger_up()
  expect tab.attribute(css("#board polygon"), "points") == "100,100"
}

test "her island is still there after trying another, and after a reload" {
  tab = open_studio()
  click_corners(tab, small_square)
  tab.click("Launch")
  tab.click("Star")
  expect facts(tab)[1] == "10"
  tab.click("Yours")
  expect facts(tab) == ["637,000 km²", "4"]
  tab.reload()
  expect facts(tab) == ["637,000 km²", "4"]
}

test "a saved island that's damaged is passed over" {
  tab = open_page()
  tab.store(:local, "island", each("not JSON", `{"dots":[{"x":1,"y":2}]}`))
  tab.reload()
  expect facts(tab)[1] == "32" and not tab.is_visible("Yours")
}

test "a coast that overshoots its start is launched as it was shown" {
  tab = open_studio()
  click_corners(tab, [
    (200.0, 100.0), (400.0, 100.0), (500.0, 200.0), (500.0, 400.0), (400.0, 500.0),
    (200.0, 500.0), (100.0, 400.0), (100.0, 200.0), (320.0, 60.0),
  ])
  expect tab.attribute(css("#board polygon"), "points")
    == "257,100 400,100 500,200 500,400 400,500 200,500 100,400 100,200"
  expect status(tab).ends_with("with 8 corners.")
  tab.click("Launch")
  expect facts(tab)[1] == "8"
}

test "a sketch that isn't launched yet is still there after a reload" {
  tab = open_studio()
  click_corners(tab, small_square)
  tab.reload()
  tab.click("Draw your own island")
  expect status(tab) == "637,000 km², with 4 corners."
}

test "she's told before a launch replaces the island that she drew earlier" {
  tab = open_studio()
  click_corners(tab, small_square)
  tab.click("Launch")
  tab.reload()
  tab.click("Draw your own island")
  click_corners(tab, small_square[..3])
  expect status(tab) == "319,000 km², with 3 corners. It will replace your last island."
}

test "a launch in the middle of a stroke takes the coast that's shown" {
  tab = open_studio()
  click_corners(tab, small_square[..3])
  tab.finger_down(css("#board"), 250.0, 350.0)
  expect status(tab) == "637,000 km², with 4 corners."
  tab.press_in("Launch", "enter")
  expect facts(tab) == ["637,000 km²", "4"]
}

test "Undo can't erase what was drawn in another tab" {
  (first, second) = (open_studio(), open_studio())
  click_corners(first, small_square[..2])
  expect first.is_enabled("Undo")
  click_corners(second, small_square[2..])
  expect status(first) == "637,000 km², with 4 corners." and first.is_disabled("Undo")
}

test "a saved sketch that's damaged, or has too many corners, is passed over" {
  tab = open_studio()
  crowded = `{"dots":[` + List<Text>.filled(601, `{"x":1,"y":2}`).join(",") + `]}`
  for text in ["not JSON", crowded] {
    tab.store(:local, "sketch", text)
    expect tab.count(css("#board circle")) == 0
  }
}

test "she can still draw and launch when the browser has no room to save" {
  tab = open_studio()
  tab.set_storage_full(true)
  click_corners(tab, small_square)
  tab.click("Launch")
  expect facts(tab) == ["637,000 km²", "4"]
  expect tab.has_text(css("body"), "couldn't be saved")
}

type Move = draw | clear | close | reload | change_tabs | launch | launch_in_stroke

// The corners of a wide ring, so that any first few of them make an island.
fn ring_corner(index: Int) -> (F64, F64) {
  angle = F64(index) * 0.4
  (300.0 + 280.0 * angle.cos(), 300.0 + 280.0 * angle.sin())
}

test "whatever she does, in either of two tabs, her corners are on the board or in her island" {
  set_time_limit(240s)
  var rng = random.new(each(1, 2, 3)), moves = Move.all[..] + Move.all
  rng.shuffle(edit moves)
  var tab = open_studio(), other = open_studio(), sketched = 0, launched = 0
  for move in moves {
    // There's always something to lose.
    goal = max(sketched + (if move == :draw { 2 } else { 0 }), 3)
    for i in sketched..goal { click_corners(tab, [ring_corner(i)]) }
    sketched = goal
    expect status(tab).contains("replace") == (launched > 0)
    match move {
      :draw => {}
      :clear => {
        tab.click("Clear")
        sketched = 0
      }
      :close => tab.click("Close")
      :reload => tab.reload()
      :change_tabs => (tab, other) = (other, tab)
      :launch => {
        tab.click("Launch")
        (launched, sketched) = (sketched, 0)
      }
      :launch_in_stroke => {
        (x, y) = ring_corner(sketched)
        tab.finger_down(css("#board"), x, y)
        tab.press_in("Launch", "enter")
        tab.finger_up()
        (launched, sketched) = (sketched + 1, 0)
      }
    }

    if tab.count(css("#board")) == 0 {
      if launched > 0 {
        tab.click("Yours")
        expect facts(tab)[1] == "{launched}"
      }

      tab.click("Draw your own island")
    }

    expect tab.count(css("#board circle")) == sketched
  }
}

test "a launch undoes the turn, and a reload brings back the drawing and nothing else" {
  tab = open_page()
  tab.type("Turn", "30")
  tab.click("Draw your own island")
  click_corners(tab, small_square)
  tab.click("Launch")
  expect tab.value("Turn") == "0"
  kept = tab.stored(:local, "island")

  tab.click("Norvane")
  tab.type("Turn", "90")
  tab.click("Leave a copy")
  tab.reload()
  expect facts(tab) == ["637,000 km²", "4"] and tab.stored(:local, "island") == kept
  expect tab.value("Turn") == "0" and tab.value("Compare with") == "nothing"
}

// The dialog scrolls what it can't hold, so its parts have to be inside it as well as the window.
fn expect_all_in_view(tab: BrowserTab, width: Int, height: Int) {
  window = BoundingBox { x: 0.0, y: 0.0, width: F64(width), height: F64(height) }
  dialog = tab.bounding_box(css("dialog"))
  parts = tab.bounding_boxes(css("#board, dialog p, dialog button"))
  expect holds(window, dialog) and parts.count(part => holds(dialog, part)) == 6
  for i, part in parts { expect not parts[..i].any(other => other.overlaps(part)) }
  expect parts[0].width >= 240.0 and parts[0].height.is_near(parts[0].width, 0.1)
}

test "with a phone on its side, she can draw and launch without scrolling" {
  (width, height) = each((844, 390), (568, 320))
  tab = open_page()
  tab.resize(width, height)
  tab.tap("Draw your own island")
  board = tab.bounding_box(css("#board"))
  for (x, y) in [(150.0, 150.0), (450.0, 150.0), (450.0, 450.0), (150.0, 450.0)] {
    tab.finger_down(css("#board"), x, y)
    tab.finger_up()
    expect_all_in_view(tab, width, height)
    expect tab.bounding_box(css("#board")) == board
  }

  expect status(tab) == "5.56 million km², with 4 corners."
  tab.tap("Launch")
  expect facts(tab) == ["5.56 million km²", "4"]
    and tab.attribute("Yours", "aria-pressed") == "true"
}

// This has the longest advice that there is, once she has an island to replace.
fn full_sketch() -> Text {
  dots = List.filled_by(sketch.most_corners, i => {
    if i < 300 { "\{\"x\":{2 * i},\"y\":0}" } else { "\{\"x\":{2 * (600 - i)},\"y\":600}" }
  })

  "\{\"dots\":[{dots.join(",")}]}"
}

test "in any window from 568×320 up, the dialog is all in view, whatever its advice" {
  set_time_limit(240s)
  width = each(568, 667, 844, 1366)
  tab = open_studio()
  click_corners(tab, small_square)
  tab.click("Launch")
  tab.click("Draw your own island")
  heights = [320, 360, 390, 430, 500, 560, 600, 601, 700, 768]
  boards = heights.map(height => {
    tab.resize(width, height)
    expect_all_in_view(tab, width, height)
    tab.bounding_box(css("#board"))
  })

  tab.store(:local, "sketch", full_sketch())
  expect status(tab)
    .ends_with("There’s no room for more corners. It will replace your last island.")
  for i, height in heights {
    tab.resize(width, height)
    expect_all_in_view(tab, width, height)
    expect (height, tab.bounding_box(css("#board"))) == (height, boards[i])
  }
}
