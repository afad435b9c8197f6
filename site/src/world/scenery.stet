// The parts of the world that every map shows, traced and ready to draw.
import ../geometry/figure { Figure }
import ../geometry/sphere { Frame, Place, Vector }
import ./lands { Land }

pub data Scenery { lands: List<(Land, List<Figure>)>, grid: List<Figure>, equator: Figure }

live coasts = lands.coasts()

live grid =
  List.filled_by(12, i => meridian(F64(i) * 30.0)) + [-60.0, -30.0, 30.0, 60.0].map(parallel)

// The flat maps never turn, so they share one tracing.
pub live fixed = centered_on(Place(0.0, 0.0))

// The world after it has been turned to bring `center` to 0°, 0°.
pub fn centered_on(center: Place) -> Scenery {
  frame = Frame.at(center)
  Scenery {
    lands: Land.all.map(land => (land, shapes_of(land, frame))),
    grid: @grid.map(line => figure.line(frame.all_to_local(line))),
    equator: figure.line(frame.all_to_local(parallel(0.0))),
  }
}

fn shapes_of(land: Land, frame: Frame) -> List<Figure> {
  own = @coasts.filter(coast => coast.land == land)
  own.map(coast => figure.shape(frame.all_to_local(coast.corners)))
}

// It stops just short of each pole, where it would have no longitude.
fn meridian(longitude: F64) -> List<Vector> {
  [-89.99, 0.0, 89.99].map(latitude => Place(longitude, latitude).vector())
}

fn parallel(latitude: F64) -> List<Vector> {
  List.filled_by(129, i => Place(F64(i) * 360.0 / 128.0 - 180.0, latitude).vector())
}
