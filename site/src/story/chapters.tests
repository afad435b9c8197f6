// Holds the story's prose to the maps. Each sentence is read off the page and measured on the map
// that it describes. One that's new or reworded fails until it has a measurement in `is_borne_out`.
import math { pi }
import test_tabs { BrowserTab, css, open_tab }
import ../drawing/surface { Surface }
import ../geometry/projection { Point }
import ../geometry/sphere { Place }

// It's none for a sentence that nobody has written a measurement for.
fn is_borne_out(sentence: Str, map: Projection) -> Bool? {
  (middle, far_north) = (patch(map, 0.0, 0.0), patch(map, 0.0, 70.0))
  match sentence {
    "Slit the globe down the back and press it flat" =>
      patches(map).all(square => square.height().is_near(1.0, 1e-5))
    "Each pole was a single point, and is now as long as the equator, so the circles near them are pulled sideways" =>
      poles.all(pole => width_at(map, pole).is_near(2.0 * pi, 1e-9)) and far_north.flatness() > 2.0
    "To make the circles round again, pull them upward just as far" => keeps_angles(map)
    "Now a compass course is a straight line, which sailors loved" =>
      keeps_angles(map) and patches(map).all(square => square.north.x == 0.0)
    "But the far north has been stretched both ways, and that’s why it looks so huge on the wall" =>
      far_north.width() > 2.0 and far_north.height() > 2.0
    "Or do the opposite: wherever the map is pulled wide, squash it by as much" =>
      patches(map).all(square => (square.width() * square.height()).is_near(1.0, 1e-5))
    "Every circle now takes the same amount of ink" => keeps_areas(map)
    "The price is shape, with the tropics drawn tall and the far north flat" =>
      patch(map, 0.0, 23.0).flatness() < 0.7 and far_north.flatness() > 2.0
    "Let the poles shrink back to points, and the world becomes an oval" => is_oval(map)
    "Sizes are still fair, and the middle looks more like itself, but lands near the rim lean badly" =>
      keeps_areas(map)
        and patch(:gall_peters, 0.0, 0.0).flatness() < middle.flatness() <= 1.0
        and patch(map, 170.0, 50.0).lean() > 45.0
    "If no map can be right about everything, try being a little wrong about all of it" =>
      keeps_nothing(map)
    "Sizes, angles and distances are each somewhat off here, and many atlases think that’s the best bargain" =>
      keeps_nothing(map)
    "Or be exact about one place" | "Every distance from the North Pole is true" =>
      keeps_distances_from_pole(map)
    "The South Pole pays for it: that single point is now the whole rim, with Farsouth smeared round it" =>
      places().all(place => at(map, place.longitude, -90.0).length().is_near(map.reach().x, 1e-9))
    "Mercator chose angles, and the far north swelled to pay for them" =>
      keeps_angles(map) and far_north.area() > 4.0
    else => none
  }
}

// These measure the map as it's drawn, and use neither its label nor the page's own measuring.
fn at(map: Projection, longitude: F64, latitude: F64) -> Point {
  Surface.flat(map).point(Place(longitude, latitude))
}

// What a map makes of a tiny square of ground, taking that square's side as 1.
data Patch { east: Point, north: Point }

fn patch(map: Projection, longitude: F64, latitude: F64) -> Patch {
  half = 0.001
  side = (2.0 * half).to_radians()
  east = at(map, longitude + half, latitude) - at(map, longitude - half, latitude)
  north = at(map, longitude, latitude + half) - at(map, longitude, latitude - half)
  Patch { east: east / (side * latitude.to_radians().cos()), north: north / side }
}

fn Patch.width(self) -> F64 { @east.length() }
fn Patch.height(self) -> F64 { @north.length() }
fn Patch.area(self) -> F64 { @east.cross(@north) }
fn Patch.flatness(self) -> F64 { @width() / @height() }

// How many degrees its corners are from square.
fn Patch.lean(self) -> F64 { @east.dot(@north).atan2(@area()).abs().to_degrees() }

const poles = [-90.0, 90.0]

// These fall between the places where projection.tests measures the labels.
fn places() -> List<Place> {
  var found = List<Place>()
  for latitude in -85..85 by 5 {
    for longitude in -180..180 by 5 { found.push(Place(F64(longitude) + 1.7, F64(latitude) + 2.3)) }
  }

  found
}

fn patches(map: Projection) -> List<Patch> {
  places().map(place => patch(map, place.longitude, place.latitude))
}

fn keeps_areas(map: Projection) -> Bool {
  patches(map).all(square => square.area().is_near(1.0, 1e-5))
}

fn keeps_angles(map: Projection) -> Bool {
  patches(map).all(square => square.flatness().is_near(1.0, 1e-5) and square.lean() < 0.001)
}

fn keeps_distances_from_pole(map: Projection) -> Bool {
  places().all(place => {
    drawn = (at(map, place.longitude, place.latitude) - at(map, 0.0, 90.0)).length()
    drawn.is_near((90.0 - place.latitude).to_radians(), 1e-9)
  })
}

fn keeps_nothing(map: Projection) -> Bool {
  not (keeps_areas(map) or keeps_angles(map) or keeps_distances_from_pole(map))
}

fn width_at(map: Projection, latitude: F64) -> F64 {
  (at(map, 180.0, latitude) - at(map, -180.0, latitude)).length()
}

fn is_oval(map: Projection) -> Bool {
  reach = map.reach()
  rim = List.filled_by(37, i => at(map, 180.0, F64(i) * 5.0 - 90.0))
  poles.all(pole => width_at(map, pole) < 1e-9)
    and rim.all(point => (point.x / reach.x).hypot(point.y / reach.y).is_near(1.0, 1e-6))
}

fn sentences(text: Str) -> List<Text> {
  text.split('.').list().map(part => "{part.trim()}").filter(part => not part.is_empty())
}

// All that a chapter says, but for its heading, its bars, its button and its cue.
fn prose(tab: BrowserTab, map: Projection) -> Text {
  var text = tab.texts(css("#{map.name}"))[0]
  for other in tab.texts(css("#{map.name} .eyebrow, #{map.name} .title, #{map.name} .bar"))
      + ["Hrimland’s size, as a share of Solmara’s", "Now test all six yourself"]
      + ["Lay Hrimland on Solmara"] {
    text = text.replace(other, "")
  }

  text
}

test "every sentence of a chapter is true of its map" with test_tabs {
  tab = open_tab("/")
  for map in Projection.all {
    said = sentences(prose(tab, map))
    expect not said.is_empty()
    unmeasured = said.filter(sentence => is_borne_out(sentence, map) is none)
    expect unmeasured == []
    untrue = said.filter(sentence => is_borne_out(sentence, map) == false)
    expect untrue == []
  }
}

test "a sentence outside the chapters that names a map is true of it" with test_tabs {
  said = open_tab("/").texts(css("header p, footer p")).flat_map(text => sentences(text))
  expect said.any(sentence => sentence.contains("Mercator chose"))
  for map in Projection.all {
    for sentence in said.filter(
      sentence => sentence.lower_ascii().contains(map.title.lower_ascii())
    ) {
      // This one is about how the page counts, and not about what the map keeps.
      if sentence.ends_with("counting any part that runs off Mercator’s top or bottom") { continue }
      expect (sentence, is_borne_out(sentence, map)) == (sentence, some(true))
    }
  }
}

test "the labels and the readings promise just what's measured" with test_tabs {
  tab = open_tab("/")
  for map in Projection.all {
    card = css("#island .{map.name}")
    expect tab.has_text(card, "Keeps areas") == keeps_areas(map)
    expect tab.has_text(card, "Keeps angles") == keeps_angles(map)
    expect tab.has_text(card, "Angles are true") == keeps_angles(map)
  }
}

test "no sentence has a measurement that every map would pass" {
  for sentence in Projection.all.flat_map(map => sentences(account(map))) {
    expect Projection.all.any(map => is_borne_out(sentence, map) == false)
  }
}
