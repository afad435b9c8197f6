// Measures what each map does to an island.
import ../geometry/figure { Figure }
import ../geometry/projection { Projection }
import ../geometry/seam
import ../geometry/sphere { Place, Vector }
import ./island { Island }

pub data Survey {
  key map: Projection,
  // The apparent area over the true one, or none if the island goes on forever on this map.
  growth: F64?,
  // The most that the map changes an angle on the island, in degrees.
  angle_error: F64,
}

// This is much finer than a drawing needs, since a thin island has a lot of coast for its area.
const measuring_step = seam.degree / 3

pub fn on_every_map(subject: Island) -> List<Survey> {
  of_coasts(subject.coasts(), subject.true_area())
}

pub fn of_coasts(coasts: [List<Vector>], true_area: F64) -> List<Survey> {
  traced = coasts.map(corners => figure.shape(corners, step: measuring_step))
  places = coasts.flat_map(corners => extremes(figure.shape(corners)))
  Projection.all.map(map => Survey {
    map,
    growth: area_on(map, traced).map(area => area / true_area),
    angle_error: places.map(place => map.angle_error(place)).max() else panic("it has no coast"),
  })
}

// It's none if there's no end to any one of the shapes.
fn area_on(map: Projection, shapes: [Figure]) -> F64? {
  var total = 0.0
  for shape in shapes { total += try shape.area_on(map) }
  total
}

// The places where a map does its worst: along the coast, and at a pole that's inside it.
fn extremes(traced: Figure) -> List<Place> {
  poles = traced.fills.flat_map(figure.places_along).filter(place => place.latitude.abs() == 90.0)
  traced.lines.flat_map(figure.places_along) + poles
}
