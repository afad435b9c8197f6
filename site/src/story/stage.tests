// Looks for streaks in the story's picture. A streak is either one long stride, or a band of ink
// where there's no land, which can be made of short ones.
import test_tabs { css }
import ../geometry/figure
import ../geometry/sphere { Frame, Vector }
import ../testing/browser { open_page, scroll_chapters, strokes }
import ../testing/drawn { cast, is_inked, longest_jump, longest_side, read_path }
import ../testing/samples { AnyPlace, every_coast }

// In radii of the globe, so the narrowest picture is 2 wide. The longest fair stride is 3° of a
// meridian at the top of Mercator.
const longest_stride = 0.5

// A place near a coast, and whether it's on that land.
data Probe { place: Place, is_ashore: Bool }

// This never splits anything. It casts the coast onto a plane that touches the globe beside it,
// where there's no edge and no pole.
fn probes_of(coast: [Vector]) -> List<Probe> {
  var middle = coast[0]
  for corner in coast[1..] { middle += corner }
  frame = Frame.at(Place.under(middle))
  shadow = frame.all_to_local(coast).map(cast)
  var probes = List<Probe>()
  for latitude in -84..=84 by 12 {
    for longitude in -175..=175 by 14 {
      place = Place(F64(longitude), F64(latitude))
      vector = place.vector()

      // The drawn coast is a little off the true one, so a place on the beach could go either way.
      if coast.any(corner => (corner - vector).length() < 0.02) { continue }
      local = frame.to_local(vector)
      probes.push(Probe { place, is_ashore: local.z > 0.0 and is_inked([shadow], cast(local)) })
    }
  }

  probes
}

fn is_inked_at(shapes: [List<(F64, F64)>], on: Surface, place: Place) -> Bool {
  point = on.point(place)
  is_inked(shapes, (point.x, point.y))
}

fn expect_true_picture(coast: [Vector], probes: [Probe], on: Surface, center: Place) {
  frame = Frame.at(center)
  traced = figure.shape(frame.all_to_local(coast))
  shapes = read_path(paths.fill(traced, on))
  for shape in shapes { expect longest_side(shape) < longest_stride }
  for line in read_path(paths.line(traced, on)) { expect longest_jump(line) < longest_stride }
  for probe in probes {
    place = frame.local_place(probe.place)

    // Ground that's on the rim, or is seen edge on at the horizon, has no room to be inked.
    if place.longitude.abs() > 179.0 { continue }
    if on is :curled(_) and not is_well_in_view(on, place) { continue }
    expect is_inked_at(shapes, on, place) == probe.is_ashore
  }
}

fn is_well_in_view(on: Surface, place: Place) -> Bool {
  place.latitude.abs() < 85.0 and [-4.0, 4.0].all(nudge => {
    on.shows(
      Place(place.longitude.abs() + 4.0 / place.latitude.to_radians().cos(), place.latitude + nudge)
    )
  })
}

test "all through the story, each land is inked just where it is, and has no streak" {
  set_time_limit(120s)
  for coast in every_coast() {
    probes = probes_of(coast)
    for twentieths in 0..=120 {
      expect_true_picture(coast, probes, plot.surface_at(F64(twentieths) / 20.0), Place(0.0, 0.0))
    }
  }
}

test "the globe unrolls with no streak, whichever land it's slit through" {
  set_time_limit(120s)
  for coast in every_coast() {
    probes = probes_of(coast)
    for tenths in 0..=7 {
      for spin in -180..180 by 30 {
        expect_true_picture(
          coast,
          probes,
          plot.surface_at(F64(tenths) / 10.0),
          Place(F64(spin), 0.0),
        )
      }
    }
  }
}

test "a globe has no streak, wherever it's turned to" (center: AnyPlace) {
  for coast in every_coast() {
    expect_true_picture(coast, probes_of(coast), surface.globe, center.place())
  }
}

test "as the page scrolls, no path in the picture has a streak" with test_tabs {
  set_time_limit(120s)
  tab = open_page()
  for _ in 0..=24 {
    // That's the sea, six lands and their coasts, the grid, the equator and the circles.
    expect tab.count(css("#stage path")) >= 16
    for number in 1..=tab.count(css("#stage path")) {
      path = "#stage path:nth-of-type({number})"
      is_line = tab.count(css("{path}.coast, {path}.grid")) == 1
      for stroke in strokes(tab, path) {
        expect (if is_line { longest_jump(stroke) } else { longest_side(stroke) }) < longest_stride
      }
    }

    scroll_chapters(tab, 0.25)
  }
}

test "on each map and between them, Norvane is on both sides and Farsouth covers its pole"
    with test_tabs {
  set_time_limit(120s)
  tab = open_page()
  scroll_chapters(tab, 0.5)
  for halves in 2..=12 {
    scroll_chapters(tab, 0.5)
    on = plot.surface_at(F64(halves) / 2.0)
    (norvane, farsouth) = (strokes(tab, "#stage .norvane"), strokes(tab, "#stage .farsouth"))
    longitudes = [-177.0, -120.0, -40.0, 0.0, 60.0, 150.0, 177.0]
    expect longitudes.filter(east => is_inked_at(norvane, on, Place(east, 50.0)))
      == [-177.0, -120.0, 177.0]
    for east in longitudes {
      expect [-84.5, -60.0, 0.0, 84.5].filter(
        north => is_inked_at(farsouth, on, Place(east, north))
      ) == [-84.5]
    }
  }
}
