// The parts of the world that every map shows, traced and ready to draw.
import math
import vectors { vec3 }
import ../geometry/figure { Figure }
import ../geometry/projection { Projection }
import ../geometry/sphere { Frame, Place, Vector }
import ./lands { Atlas, Land }

pub data Scenery { lands: List<(Land, List<Figure>)>, grid: List<Figure>, equator: Figure }

pub live atlas = Atlas()

live grid =
  List.filled_by(12, i => meridian(F64(i) * 30.0)) + [-60.0, -30.0, 30.0, 60.0].map(parallel)

// The island's maps never turn, so they share one tracing.
pub live fixed = centered_on(Place(0.0, 0.0))

// The world after it has been turned to bring `center` to 0°, 0°.
pub fn centered_on(center: Place) -> Scenery {
  frame = Frame.at(center)
  Scenery {
    lands: Land.all.map(land => (land, figure.shapes_in(frame, @atlas.coasts_of(land)))),
    grid: @grid.map(line => figure.line(frame.all_to_local(line))),
    equator: figure.line(frame.all_to_local(parallel(0.0))),
  }
}

pub fn true_area(land: Land) -> F64 { sphere.total_area(@atlas.coasts_of(land)) }

pub fn area_on(land: Land, map: Projection) -> F64 {
  math.sum_of(@fixed.lands[Int(land)].1, shape => shape.area_on(map) else F64.infinity())
}

// Circles that are all the same size on the globe, so that each map's stretching shows.
pub fn test_circles(center: Place) -> List<Figure> {
  frame = Frame.at(center)
  @circles.map(corners => figure.shape(frame.all_to_local(corners)))
}

live circles = [-60.0, -30.0, 0.0, 30.0, 60.0].flat_map(latitude => {
  List.filled_by(6, i => circle_at(Place(F64(i) * 60.0 - 150.0, latitude)))
})

pub const circle_km = 1200

fn circle_at(center: Place) -> List<Vector> {
  (frame, radius) = (Frame.at(center), F64(circle_km) / 2.0 / sphere.radius_km)
  List.filled_by(30, i => {
    angle = (F64(i) * 12.0).to_radians()
    frame.to_world(vec3(angle.cos() * radius.sin(), angle.sin() * radius.sin(), radius.cos()))
  })
}

// It stops just short of each pole, where it would have no longitude.
fn meridian(longitude: F64) -> List<Vector> {
  [-89.99, 0.0, 89.99].map(latitude => Place(longitude, latitude).vector())
}

fn parallel(latitude: F64) -> List<Vector> {
  List.filled_by(129, i => Place(F64(i) * 360.0 / 128.0 - 180.0, latitude).vector())
}
