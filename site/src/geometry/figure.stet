// Traces lines and shapes on the globe into pieces that any of the maps can draw or measure.
import ./projection { Projection }
import ./seam { Mark, Piece, Track }
import ./sphere { Frame, Place, Vector }

// A shape's coast is kept apart from its inside, so that a cut at the edge isn't drawn as coast.
pub type Figure {
  pub readonly lines: List<Piece>,
  pub readonly fills: List<Piece> = [],
  pub readonly covers_pole: Bool = false,
}
  claim every piece in @fills { piece.end() == piece.marks[0] }

// Joins the stops by shortest routes. No two in a row may be at opposite ends of the globe.
pub fn line(stops: [Vector]) -> Figure {
  Figure { lines: trace_through(stops, seam.longest_step).split_line() }
}

// Joins the corners by shortest routes. A smaller `step` follows those more closely.
// The shape has to be well within a hemisphere, or it isn't clear which pole is inside it.
pub fn shape(corners: [Vector], step: Int = seam.longest_step) -> Figure {
  track = trace_through(corners + [corners[0]], step)
  Figure {
    lines: track.split_line(),
    fills: track.split_shape(),
    covers_pole: track.circles_pole(),
  }
}

// A shape for each coast, on a globe that's been turned to bring `frame` to 0°, 0°.
pub fn shapes_in(frame: Frame, coasts: [List<Vector>]) -> List<Figure> {
  coasts.map(corners => shape(frame.all_to_local(corners)))
}

fn trace_through(stops: [Vector], step: Int) -> Track {
  require stops.size > 0

  claim result.start() == Stop.at(stops[0]).mark
  claim seam.coincide(result.end(), Stop.at(stops[stops.size - 1]).mark)

  marked = stops.map(stop => Stop.at(stop))
  var track = Track(marked[0].mark)
  for i in 1..marked.size { follow(edit track, marked[i - 1], marked[i], step) }
  track
}

type Stop { vector: Vector, mark: Mark }

fn Stop.at(vector: Vector) -> Stop { Stop { vector, mark: mark_at(Place.under(vector)) } }

// Longitude jumps at the map's edge and at a pole, however finely a route is divided. So the
// dividing closes in on such a jump, and stops within a meter of it.
const shortest_leg = 1e-7

fn follow(edit track: Track, from: Stop, to: Stop, step: Int) {
  claim track.start() == old track.start() and seam.coincide(track.end(), to.mark)

  gap = max((to.mark.east - from.mark.east).abs(), (to.mark.north - from.mark.north).abs())
  if gap <= step or (to.vector - from.vector).length() < shortest_leg {
    track.go_to(to.mark)
    return
  }

  halfway = Stop.at((from.vector + to.vector).normalize() else panic("the stops are opposite"))
  follow(edit track, from, halfway, step)
  follow(edit track, halfway, to, step)
}

const marks_per_degree = F64(seam.degree)

fn mark_at(place: Place) -> Mark {
  Mark {
    east: (place.longitude * marks_per_degree).round().to_int_clamped(-seam.edge, seam.edge),
    north: (place.latitude * marks_per_degree).round().to_int_clamped(-seam.pole, seam.pole),
  }
}

pub fn places_along(piece: Piece) -> List<Place> {
  piece.marks.map(
    mark => Place(F64(mark.east) / marks_per_degree, F64(mark.north) / marks_per_degree)
  )
}

// The places to join with straight lines, for each piece that's filled.
pub fn Figure.polygons(self) -> List<List<Place>> {
  @fills.map(piece => {
    var places = List<Place>()
    for place in places_along(piece) { step_to(edit places, place) }
    places
  })
}

// Mollweide's meridians curve ever more sharply toward a pole, so the steps have to shrink there.
fn step_to(edit places: List<Place>, to: Place) {
  if places.last() is some(from) {
    from_pole = 90.0 - max(from.latitude.abs(), to.latitude.abs())
    if (to.latitude - from.latitude).abs() > max(from_pole / 20.0, 0.01) {
      step_to(edit places, from.toward(to, 0.5))
      step_to(edit places, to)
      return
    }
  }

  places.push(to)
}

// The polar map's two sides are joined, so nothing is split there.
pub fn Figure.is_split_on(self, map: Projection) -> Bool {
  @lines.size > 1 and not @covers_pole and map != :polar
}

// Whether some of the figure is past the top or the bottom of the printed map.
pub fn Figure.runs_off(self, map: Projection) -> Bool {
  top = map.top_latitude() * marks_per_degree
  (@lines + @fills).any(piece => piece.marks.any(mark => F64(mark.north).abs() > top))
}

// The area that the figure covers on a map, counting any that runs off the top or the bottom.
// It's none if there's no end to it.
pub fn Figure.area_on(self, map: Projection) -> F64? {
  if @covers_pole and map == :mercator { return none }
  var total = 0.0
  for piece in @fills {
    places = places_along(piece)
    points = places.map(place => map.point(place))
    for i in 1..places.size {
      total += points[i - 1].cross(points[i]) / 2.0
      total += bulge(map, (places[i - 1], points[i - 1]), (places[i], points[i]))
    }
  }

  total.abs()
}

// The signed area between a step's straight line on the map and the curve that it stands for.
fn bulge(map: Projection, from: (Place, projection.Point), to: (Place, projection.Point)) -> F64 {
  place = Place((from.0.longitude + to.0.longitude) / 2.0, (from.0.latitude + to.0.latitude) / 2.0)
  point = map.point(place)
  triangle = (point - from.1).cross(to.1 - from.1) / 2.0

  // A gentle curve is close to a parabola, which Archimedes found to be 4/3 of its triangle.
  if triangle.abs() < 1e-7 { return triangle * 4.0 / 3.0 }
  triangle + bulge(map, from, (place, point)) + bulge(map, (place, point), to)
}
