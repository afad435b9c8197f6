// The island as a map draws it, laid over its true shape at the same scale.
import vectors { vec2 }
import ../drawing/bounds { Bounds }
import ../geometry/figure { Figure }
import ../geometry/projection { Point, Projection }
import ./island { Island }

// Both shapes are centered on the origin, and fit within `reach` of it.
pub data CloseUp { apparent: List<List<Point>>, truth: List<Point>, reach: Point }

pub fn CloseUp.new(subject: Island, traced: Figure, map: Projection) -> CloseUp {
  (apparent, truth) = (apparent_pieces(traced, map), true_shape(subject, map))
  (apparent_box, true_box) =
    (Bounds.around(apparent.flat_map(piece => piece)), Bounds.around(truth))
  CloseUp {
    apparent: apparent.map(piece => moved(piece, -apparent_box.center())),
    truth: moved(truth, -true_box.center()),
    reach: apparent_box.reach().max(true_box.reach()),
  }
}

// The halves of a split island are brought together, or each would be a speck.
fn apparent_pieces(traced: Figure, map: Projection) -> List<List<Point>> {
  var pieces = traced.polygons().map(places => places.map(place => map.point(place)))
  if traced.is_split_on(map) {
    (east, west) = (Bounds.around(pieces[0]), Bounds.around(pieces[1]))
    gap = (east.reach().x + west.reach().x) / 5.0
    pieces[1] = moved(pieces[1], vec2(east.high.x + gap - west.low.x, 0.0))
  }

  pieces
}

// This is Lambert's azimuthal projection, centered on the island. It keeps the area exactly, and
// the shape very nearly.
fn true_shape(subject: Island, map: Projection) -> List<Point> {
  // North is toward the middle of the polar map, so the shape is turned to match.
  turn = if map == :polar { subject.center.longitude.to_radians() } else { 0.0 }
  subject.outline.corners.map(corner => {
    corner.xy().rotate(vec2(turn.cos(), turn.sin())) * (2.0 / (1.0 + corner.z)).sqrt()
  })
}

fn moved(points: [Point], by: Point) -> List<Point> { points.map(point => point + by) }
