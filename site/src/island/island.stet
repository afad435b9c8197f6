// An island is an outline and a place. Moving it only ever changes the place, and its corners are
// worked out afresh from the outline, so no rounding builds up however long it's dragged.
import ../geometry/sphere { Frame, Place, Vector }
import ./outline { Outline }

pub type Island { pub readonly outline: Outline, pub readonly center: Place }

pub fn Island.new(take outline: Outline, center: Place) -> Island { Island { outline, center } }

pub fn Island.true_area(self) -> F64 { @outline.area }

pub fn Island.corners(self) -> List<Vector> {
  claim result.size == @outline.corners.size

  frame = Frame.at(@center)
  @outline.corners.map(corner => frame.to_world(corner))
}

// Whether a place is as near to the center as the furthest corner is.
pub fn Island.is_within_reach(self, place: Place) -> Bool {
  nearness = place.vector().dot(@center.vector())
  @outline.corners.any(corner => corner.z <= nearness)
}

// The island comes round again if it goes over the map's edge, and stops if it reaches a pole.
pub fn Island.move_to(edit self, place: Place) {
  claim identical(@outline, old @outline)
  claim identical(@true_area(), old @true_area())
  claim @corners().size == (old @corners()).size

  @center = Place(sphere.wrap_degrees(place.longitude), place.latitude.clamp(-90.0, 90.0))
}
