// Inputs for generated tests. Their ranges include both poles and both sides of the map's edge.
import ../geometry/sphere { Place }

pub type Longitude = Int where -180 <= it <= 180
pub type Latitude = Int where -90 <= it <= 90
pub type AnyTurn = Int where -180 <= it <= 180
pub data AnyPlace { longitude: Longitude, latitude: Latitude }

pub fn AnyPlace.place(self) -> Place { Place(F64(@longitude), F64(@latitude)) }
