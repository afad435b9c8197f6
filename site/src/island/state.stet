// The reader's island, and the ways that it's moved.
import ../bench/pad { Gesture }
import ../geometry/figure
import ../geometry/sphere { Place }
import ../motion
import ./island { Island }
import ./ready_made { ReadyMade }
import ./survey
import ./voyages { Voyage }

// `offset` goes from the pointer to the island's center. `before` is where a cancel puts it back.
type Grip { offset: Place, before: Place }

pub var choice = ReadyMade.cat
pub var current = Island(ReadyMade.cat.outline(), Place(-28.0, 0.0))
var grip: Grip? = none
var voyage: Voyage? = none

pub live traced = figure.shape(@current.corners())
pub live surveys = survey.on_every_map(@current)

pub fn choose(shape: ReadyMade) {
  @choice = shape
  @current = Island(shape.outline(), @current.center)
}

pub fn move_to(place: Place) {
  @voyage = none
  @current.move_to(place)
}

pub fn sail_to(goal: Place) {
  if motion.is_reduced() { move_to(goal) } else { @voyage = Voyage { from: @current.center, goal } }
}

task sail {
  run while @voyage is not none

  await motion.each_frame(seconds => {
    var trip = @voyage else return
    trip.elapsed += seconds
    @current.move_to(trip.position())
    @voyage = if trip.is_over() { none } else { trip }
  })
}

pub fn follow(gesture: Gesture) {
  match gesture {
    :press(place) => (@grip, @voyage) = (grip_at(place), none)
    :drag(place) => carry_to(place)
    :release(place) => {
      carry_to(place)
      @grip = none
    }
    :cancel => if @grip.take() is some(held) { move_to(held.before) }
  }
}

// A press on the island holds it by that spot, and a press anywhere else calls it over.
fn grip_at(place: Place) -> Grip {
  center = @current.center
  held = if @current.is_within_reach(place) { place } else { center }
  Grip {
    offset: Place(center.longitude - held.longitude, center.latitude - held.latitude),
    before: center,
  }
}

fn carry_to(place: Place) {
  offset = @grip?.offset else return
  move_to(Place(place.longitude + offset.longitude, place.latitude + offset.latitude))
}
