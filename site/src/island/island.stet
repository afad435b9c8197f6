// An island is an outline, a place and a turn. A move never changes the outline, and the corners
// are worked out afresh from that, so no rounding builds up however long it's dragged.
import ../geometry/sphere { Frame, Place, Vector }
import ./outline { Outline }

pub type Island {
  pub readonly outline: Outline,
  pub readonly center: Place,
  // In degrees, clockwise from north.
  pub readonly turn: F64 = 0.0,
}
  claim every method { identical(@outline, old @outline) }

pub fn Island.new(take outline: Outline, center: Place) -> Island { Island { outline, center } }

pub fn Island.true_area(self) -> F64 { @outline.area }

fn Island.frame(self) -> Frame { Frame.at(@center).turned(@turn) }

// The corners of each coast, where they lie on the globe.
pub fn Island.coasts(self) -> List<List<Vector>> {
  claim result.size == @outline.coasts.size
  claim every i in 0..result.size { result[i].size == @outline.coasts[i].size }

  // The isles are carried by the same rotation as the mainland.
  claim every i in 0..result.size {
    every j in 0..result[i].size {
      identical(result[i][j], @frame().to_world(@outline.coasts[i][j]))
    }
  }

  frame = @frame()
  @outline.coasts.map(coast => coast.map(corner => frame.to_world(corner)))
}

pub fn Island.corner_count(self) -> Int { @outline.corner_count() }

// The spot of the outline to hold the island by, for a press at `place`. A press that's further out
// than any corner takes it by the center.
pub fn Island.spot_at(self, place: Place) -> Vector {
  spot = @frame().to_local(place.vector())
  is_in_reach = @outline.coasts.any(coast => coast.any(corner => corner.z <= spot.z))
  if is_in_reach { spot } else { Place(0.0, 0.0).vector() }
}

// Where the center has to go to bring that spot to `goal`, or as near as it can with this turn.
pub fn Island.center_to_put(self, spot: Vector, goal: Place) -> Place {
  turned = Frame.at(Place(0.0, 0.0)).turned(@turn).to_world(spot)
  sphere.center_to_put(turned, goal, @center)
}

// The island comes round again if it goes over the map's edge, and stops if it reaches a pole.
pub fn Island.move_to(edit self, place: Place) {
  claim identical(@true_area(), old @true_area())
  claim @corner_count() == old @corner_count()
  claim if place.is_on_map() { @center == place }
  claim identical(@turn, old @turn)

  @center = Place(sphere.wrap_degrees(place.longitude), place.latitude.clamp(-90.0, 90.0))
}

pub fn Island.turn_to(edit self, degrees: F64) {
  claim identical(@true_area(), old @true_area())
  claim @corner_count() == old @corner_count()
  claim identical(@turn, degrees) and identical(@center, old @center)

  @turn = degrees
}
