// Measures what each map does to an island.
import ../geometry/figure { Figure }
import ../geometry/projection { Projection }
import ../geometry/seam
import ../geometry/sphere { Place }
import ./island { Island }

pub data Survey {
  key map: Projection,
  // The apparent area over the true one, or none if the island goes on forever on this map.
  growth: F64?,
  // The most that the map changes an angle on the island, in degrees.
  angle_error: F64,
}

// This is much finer than a drawing needs, since a thin island has a lot of coast for its area.
const measuring_step = seam.degree / 3

pub fn on_every_map(subject: Island) -> List<Survey> {
  corners = subject.corners()
  traced = figure.shape(corners, step: measuring_step)
  places = extremes(figure.shape(corners))
  Projection.all.map(map => Survey {
    map,
    growth: traced.area_on(map).map(area => area / subject.true_area()),
    angle_error: places.map(place => map.angle_error(place)).max() else panic("it has no coast"),
  })
}

// The places where a map does its worst: along the coast, and at a pole that's inside it.
fn extremes(traced: Figure) -> List<Place> {
  poles = traced.fills.flat_map(figure.places_along).filter(place => place.latitude.abs() == 90.0)
  traced.lines.flat_map(figure.places_along) + poles
}
