// The reader's island. Only this file can change it, and app.stet has claims about who may ask.
// So keep this file small, and put a new way of moving the island in helm.stet.
import json { Json }
import storage
import ../geometry/figure
import ../geometry/sphere { Place }
import ./island { Island }
import ./outline { Outline }
import ./plane { Dot }
import ./ready_made { ReadyMade }
import ./sketch
import ./survey

// A new island starts on open sea at the equator, where it looks most like its drawing.
pub const home = Place(-28.0, 0.0)

data Drawing { dots: List<Dot> = [] } where dots.size <= sketch.most_corners
Drawing is Json

live saved = storage.slot("island", Drawing {})
pub live drawn: Outline? = some(Outline(@saved.value.dots)) catch _ { none }

pub var current = first_island()

pub live traced = @current.coasts().map(corners => figure.shape(corners))
pub live surveys = survey.on_every_map(@current)

fn first_island() -> Island { Island(@drawn else ReadyMade.cat.outline(), home) }

// A land is lifted where it lies, and any other island takes the last one's place.
pub fn choose(shape: Outline) { @current = Island(shape, shape.origin else @current.center) }

// A drawing that has a flaw fails, and isn't saved.
pub fn save_drawing(dots: [Dot]) -> Outline {
  shape = Outline(dots)
  @saved.set(Drawing { dots })
  shape
}

pub fn put_at(place: Place) {
  claim identical(@current.outline, old @current.outline)
  claim identical(@current.true_area(), old @current.true_area())
  claim @current.corner_count() == old @current.corner_count()
  claim if place.is_on_map() { @current.center == place }
  claim identical(@current.turn, old @current.turn)

  @current.move_to(place)
}

pub fn turn_to(degrees: F64) {
  claim identical(@current.outline, old @current.outline)
  claim identical(@current.true_area(), old @current.true_area())
  claim @current.corner_count() == old @current.corner_count()
  claim identical(@current.turn, degrees) and identical(@current.center, old @current.center)

  @current.turn_to(degrees)
}
