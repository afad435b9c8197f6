// The reader's island, and the ways that it's moved.
import json { Json }
import storage
import ../bench/pad { Gesture }
import ../geometry/figure
import ../geometry/sphere { Place, Vector }
import ../motion
import ./island { Island }
import ./outline { Dot, Outline }
import ./ready_made { ReadyMade }
import ./sketch
import ./survey
import ./voyages { Voyage }

const home = Place(-28.0, 0.0)

// `spot` is the part of the outline that's held. `before` is where a cancel puts it back.
type Grip { spot: Vector, before: Place }

data Drawing { dots: List<Dot> = [] } where dots.size <= sketch.most_corners
Drawing is Json

live saved = storage.slot("island", Drawing {})
pub live drawn: Outline? = some(Outline(@saved.value.dots)) catch _ { none }

pub var current = Island(@drawn else ReadyMade.cat.outline(), home)
var grip: Grip? = none
var voyage: Voyage? = none

pub live traced = figure.shape(@current.corners())
pub live surveys = survey.on_every_map(@current)

pub fn choose(shape: Outline) { @current = Island(shape, @current.center) }

// A new island starts on open sea at the equator, where it looks most like its drawing.
pub fn launch(dots: [Dot]) {
  choose(Outline(dots))
  move_to(home)
  @saved.set(Drawing { dots })
}

pub fn move_to(place: Place) {
  @voyage = none
  @current.move_to(place)
}

pub fn sail_to(goal: Place) {
  if motion.is_reduced() { move_to(goal) } else { @voyage = Voyage { from: @current.center, goal } }
}

task sail {
  run while @voyage is not none

  await motion.each_frame(seconds => {
    var trip = @voyage else return
    trip.elapsed += seconds
    @current.move_to(trip.position())
    @voyage = if trip.is_over() { none } else { trip }
  })
}

pub fn follow(gesture: Gesture) {
  match gesture {
    :press(place) => (@grip, @voyage) = (grip_at(place), none)
    :drag(place) => carry_to(place)
    :release(place) => {
      carry_to(place)
      @grip = none
    }
    :cancel => if @grip.take() is some(held) { move_to(held.before) }
  }
}

fn grip_at(place: Place) -> Grip {
  Grip { spot: @current.spot_at(place), before: @current.center }
}

fn carry_to(place: Place) {
  spot = @grip?.spot else return
  move_to(sphere.center_to_put(spot, place))
}
