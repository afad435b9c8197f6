// The island as a map draws it, laid over its true shape at the same scale.
import vectors { vec2 }
import ../drawing/bounds { Bounds }
import ../geometry/figure { Figure }
import ../geometry/projection { Point, Projection }
import ../geometry/sphere { Place }
import ./island { Island }

type Polygon = List<Point>

// Both shapes are centered on the origin, and fit within `reach` of it.
pub data CloseUp { apparent: List<Polygon>, truth: List<Polygon>, reach: Point }

pub fn CloseUp.new(subject: Island, traced: [Figure], map: Projection) -> CloseUp {
  (apparent, truth) = (apparent_pieces(traced, map), true_shape(subject, map))
  (apparent_box, true_box) = (box_around(apparent), box_around(truth))
  CloseUp {
    apparent: moved(apparent, -apparent_box.center()),
    truth: moved(truth, -true_box.center()),
    reach: apparent_box.reach().max(true_box.reach()),
  }
}

// The parts on either side of the edge are brought together, or each would be a speck.
fn apparent_pieces(traced: [Figure], map: Projection) -> List<Polygon> {
  sides = by_side(traced).map(side => side.map(places => places.map(place => map.point(place))))

  // The polar map has no edge there, and a coast round a pole takes the map's whole width anyway.
  if map == :polar or traced.any(coast => coast.covers_pole) { return sides.flat_map(side => side) }
  var pieces = sides[0]
  for side in sides[1..] {
    (east, west) = (box_around(pieces), box_around(side))
    gap = (east.reach().x + west.reach().x) / 5.0
    pieces.append(moved(side, vec2(east.high.x + gap - west.low.x, 0.0)))
  }

  pieces
}

// Groups the pieces from west to east, with a new group each time that the edge is crossed. That
// can happen within a coast, or at sea on the way from the mainland to an isle.
fn by_side(traced: [Figure]) -> List<List<List<Place>>> {
  coasts = traced.map(coast => coast.polygons())
  mainland = middle_longitude(coasts[0])
  var sides = Map<Int, List<List<Place>>>()
  for pieces in take coasts {
    first = ((mainland - middle_longitude(pieces)) / 360.0).round().to_int_clamped()
    for i, piece in take pieces { sides.get_or_insert(first + i, []).push(piece) }
  }

  sides.keys().sorted().filter_map(side => sides.swap_remove(side))
}

// Halfway across a coast's pieces, counting on past 180° from the first of them.
fn middle_longitude(pieces: [List<Place>]) -> F64 {
  last = pieces.size - 1
  west = pieces[0].min_by(place => place.longitude) else panic("it has no coast")
  east = pieces[last].max_by(place => place.longitude) else panic("it has no coast")
  (west.longitude + east.longitude + 360.0 * F64(last)) / 2.0
}

// This is Lambert's azimuthal projection, centered on the island. It keeps the area exactly, and
// the shape very nearly.
fn true_shape(subject: Island, map: Projection) -> List<Polygon> {
  // North is toward the middle of the polar map, so the shape is turned to match.
  north = if map == :polar { subject.center.longitude } else { 0.0 }
  turn = (north - subject.turn).to_radians()
  rotation = vec2(turn.cos(), turn.sin())
  subject.outline.coasts.map(coast => {
    coast.map(corner => corner.xy().rotate(rotation) * (2.0 / (1.0 + corner.z)).sqrt())
  })
}

fn box_around(polygons: [Polygon]) -> Bounds { Bounds.around(polygons.flat_map(points => points)) }

fn moved(polygons: [Polygon], by: Point) -> List<Polygon> {
  polygons.map(points => points.map(point => point + by))
}
