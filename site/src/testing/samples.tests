// Inputs for the tests that open no page.
import ../geometry/sphere { Place, Vector }
import ../world/lands { Atlas, Land }

// These are for generated tests. Their ranges include both poles and both sides of the map's edge.
pub type Longitude = Int where -180 <= it <= 180
pub type Latitude = Int where -90 <= it <= 90
pub type AnyTurn = Int where -180 <= it <= 180
pub data AnyPlace { longitude: Longitude, latitude: Latitude }

pub fn AnyPlace.place(self) -> Place { Place(F64(@longitude), F64(@latitude)) }

// It's the same as the page's, which only a browser can read.
pub const atlas = Atlas()

pub fn every_coast() -> List<List<Vector>> { Land.all.flat_map(land => atlas.coasts_of(land)) }
