import test_tabs { BrowserTab, css, wait }
import ../geometry/projection { Projection }
import ../pointing { strokes }
import ./controls { growths, lift, position }

with test_tabs

fn truly(tab: BrowserTab) -> Text { tab.texts(css(".truly")).join("") }

fn shares(tab: BrowserTab) -> List<Text> { tab.texts(css(".share")) }

// What the maps should say, with a dash for one that can't compare.
fn looks(percents: Str, other: Str) -> List<Text> {
  percents.words().list().map(percent => {
    if percent == "-" { "Can't be compared here" } else { "Looks {percent}% of {other}" }
  })
}

test "each land is all of its own original, but for Farsouth on Mercator" {
  tab = lift("Cat")
  expect truly(tab) == "" and shares(tab) == [] and tab.value("Compare with") == "nothing"
  for land in Land.all {
    tab.click(land.title)
    tab.type("Compare with", land.title)
    on_mercator = if land == :farsouth { "-" } else { "100" }
    expect truly(tab) == "Truly 100% of {land.title}"
    expect shares(tab) == looks("100 {on_mercator} 100 100 100 100", land.title)
  }
}

test "Mercator can't compare an ordinary island with an endless land" {
  tab = lift("Hrimland")
  tab.type("Compare with", "Farsouth")
  expect growths(tab)[1] == "×11.2" and shares(tab)[1] == "Can't be compared here"
}

test "Hrimland looks as big beside Solmara as the story's bars say" {
  tab = lift("Hrimland")
  tab.type("Compare with", "Solmara")
  expect truly(tab) == "Truly 9.4% of Solmara"
  expect shares(tab) == looks("28 95 9.4 9.4 18 5.8", "Solmara")
  expect shares(tab) == tab.texts(css(".bar:last-child b")).map(bar => "Looks {bar} of Solmara")
}

test "the land is outlined over the island on the globe and the six maps, and nowhere else" {
  tab = lift("Solmara")
  tab.type("Compare with", "Solmara")
  wait(1s)
  expect tab.count(css(".compared")) == 7 and tab.count(css("#island .handle ~ .compared")) == 7
  for picture in Projection.all.map(map => map.name) + ["globe"] {
    outline = strokes(tab, "#island .{picture} .compared")
    expect outline.size == 2 and outline == strokes(tab, "#island .{picture} .solmara + .coast")
  }
}
