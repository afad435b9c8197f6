import math
import ../drawing/paths
import ../geometry/sphere { Place }
import ../testing/drawn { inked_area, inked_length, longest_side, read_path }
import ../testing/samples { atlas }
import ../world/lands { Land }
import ./outline { Outline }
import ./plane { Coordinate }
import ./ready_made
import ./survey

// Curves are drawn as short straight lines, which may cost this share of an area.
const tolerance = 0.03

// A path has whole numbers, so its outline can be half a unit out all the way round.
fn rounding_of(shapes: [List<(F64, F64)>]) -> F64 {
  math.sum_of(shapes, shape => inked_length(shape)) * 0.5 / 10_000.0
}

fn expect_true_sizes(subject: Island) {
  traced = subject.coasts().map(corners => figure.shape(corners))
  for measured in survey.on_every_map(subject) {
    close = CloseUp(subject, traced, measured.map)
    in_close_up = close.apparent.map(piece => piece.map(point => (point.x, point.y)))
    on_map = read_path(paths.fills(traced, :flat(measured.map)))
    for shape in on_map { expect longest_side(shape) < 0.5 }
    if measured.growth is some(growth) {
      printed = growth * subject.true_area()
      expect (inked_area(in_close_up) / printed).is_near(1.0, tolerance)
      if traced.any(coast => coast.runs_off(measured.map)) { continue }
      expect (inked_area(on_map) - printed).abs() < printed * tolerance + rounding_of(on_map)
    } else {
      expect inked_area(in_close_up) > 50.0 * subject.true_area()
    }
  }
}

const smallest: List<(Coordinate, Coordinate)> = [(280, 280), (320, 280), (320, 320), (280, 320)]
const thinnest: List<(Coordinate, Coordinate)> = [(0, 0), (600, 586), (600, 600)]
const largest: List<(Coordinate, Coordinate)> = [(0, 0), (600, 0), (600, 600), (0, 600)]

// This can go right round a pole without covering it, and is then split in three.
const spiral: List<(Coordinate, Coordinate)> = [
  (0, 0), (600, 0), (600, 600), (0, 600), (0, 150), (450, 150), (450, 450), (400, 450),
  (400, 200), (50, 200), (50, 550), (550, 550), (550, 50), (0, 50),
]

test "from pole to pole, each map and close-up draws an island at the size that's printed" {
  set_time_limit(120s)
  shape = Outline(plane.dots_at(each(smallest, thinnest, largest, spiral)))
  for latitude in -90..=90 {
    if latitude.abs() < 80 and latitude % 5 != 0 { continue }
    for longitude in [-28.0, 171.0, 180.0] {
      expect_true_sizes(Island(shape, Place(longitude, F64(latitude))))
    }
  }
}

fn close_up_of(land: Land, center: Place, map: Projection) -> CloseUp {
  subject = Island(ready_made.lifted(atlas, land), center)
  CloseUp(subject, subject.coasts().map(corners => figure.shape(corners)), map)
}

test "Vespera's isles stay on their own sides of it, all the way over the edge" {
  for longitude in 100..=260 by 4 {
    close = close_up_of(:vespera, Place(F64(longitude), 0.0), :plate_carree)

    // It's about 120° wide, and its isles are its two ends, at about 0° and 30° south.
    expect 57.5 < close.reach.x.to_degrees() < 69.5
    points = close.apparent.flat_map(piece => piece).sorted_by(point => point.x)
    expect 25.0 < (points[0].y - points[points.size - 1].y).to_degrees() < 40.0
  }
}

test "a close-up of a land on a pole is no wider than the map, wherever its isles are" {
  for longitude in -180..180 by 15 {
    close = close_up_of(:vespera, Place(F64(longitude), 90.0), :plate_carree)
    expect close.reach.x.to_degrees().is_near(180.0, 1e-6)
  }
}

test "each map and close-up draws a land and its isles at the size that's printed" {
  set_time_limit(120s)
  shape = ready_made.lifted(atlas, each(Land.all))
  for latitude in -90..=90 by 15 {
    for longitude in [-28.0, 130.0, 180.0] {
      expect_true_sizes(Island(shape, Place(longitude, F64(latitude))))
    }
  }
}
