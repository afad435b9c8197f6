// The ways that the island is moved. They're kept apart from the island's var, so that all of them
// have to go through `state.put_at` or `state.turn_to`, which are proved to keep its outline.
import ../bench/pad { Gesture }
import ../geometry/sphere { Place, Vector }
import ../motion
import ./comparison
import ./state
import ./voyages { Voyage }

// `spot` is the part of the outline that's held. `before` is where a cancel puts it back.
type Grip { spot: Vector, before: Place }

var grip: Grip? = none
var voyage: Voyage? = none

pub fn move_to(place: Place) {
  claim identical(state.current.outline, old state.current.outline)
  claim identical(comparison.other, old comparison.other)

  @voyage = none
  settle_at(place)
}

// A cancel undoes the drag alone, and not a move that was made some other way meanwhile.
fn settle_at(place: Place) {
  state.put_at(place)
  if edit @grip is some(held) { held.before = state.current.center }
}

pub fn turn_to(degrees: F64) {
  claim identical(state.current.outline, old state.current.outline)
  claim identical(comparison.other, old comparison.other)

  @voyage = none
  state.turn_to(degrees)
}

pub fn sail_to(goal: Place) {
  claim identical(state.current.outline, old state.current.outline)
  claim identical(comparison.other, old comparison.other)

  if motion.is_reduced() {
    move_to(goal)
  } else {
    @voyage = Voyage { from: state.current.center, goal }
  }
}

pub fn sail_home() {
  claim identical(state.current.outline, old state.current.outline)
  claim identical(comparison.other, old comparison.other)

  sail_to(state.current.outline.origin else state.home)
  if edit @voyage is some(trip) { trip.turn_to_undo = state.current.turn } else { turn_to(0.0) }
}

pub fn lay_on_top() {
  claim identical(state.current.outline, old state.current.outline)
  claim identical(comparison.other, old comparison.other)

  if comparison.other is some(other) { sail_to(other.center) }
}

// Call this once another island has been chosen. A land has to stay where it was lifted, and no
// island should go on to another's home.
pub fn take_over() {
  claim identical(state.current.outline, old state.current.outline)
  claim identical(comparison.other, old comparison.other)

  if state.current.outline.origin is not none { (@grip, @voyage) = (none, none) }
  if @voyage is some(trip) and trip.turn_to_undo is not none {
    sail_home()
    set_paused(trip.is_paused)
  }
}

task sail {
  run while @voyage is some(trip) and not trip.is_paused

  await motion.each_frame(seconds => sail_on(seconds))
}

fn sail_on(seconds: F64) {
  claim identical(state.current.outline, old state.current.outline)
  claim identical(comparison.other, old comparison.other)

  var trip = @voyage else return
  trip.elapsed += seconds
  settle_at(trip.position())
  if trip.turn() is some(degrees) { state.turn_to(degrees) }
  @voyage = if trip.is_over() { none } else { trip }
}

pub fn follow(gesture: Gesture) {
  claim identical(state.current.outline, old state.current.outline)
  claim identical(comparison.other, old comparison.other)

  // Any touch may yet turn out to be a scroll, which cancels it. So only a release can end a
  // voyage, and a cancel puts the island back.
  claim identical(state.current.turn, old state.current.turn)
  claim if gesture is :release(_) and old @grip is not none {
    @voyage is none
  } else {
    identical(@voyage?.goal, old @voyage?.goal)
      and identical(@voyage?.turn_to_undo, old @voyage?.turn_to_undo)
  }

  claim match gesture {
    :press(_) => @grip is some(held) and identical(held.before, old state.current.center)
    :drag(_) => identical(@grip, old @grip)
    :release(_) => @grip is none
    :cancel => if old @grip is some(held) and held.before.is_on_map() {
      state.current.center == held.before
    }
  }

  match gesture {
    :press(aim) => {
      @grip = grip_at(aim.place())
      set_paused(true)
    }
    :drag(place) => carry_to(place)
    :release(place) => {
      carry_to(place)
      if @grip.take() is not none { @voyage = none }
    }
    :cancel => if @grip.take() is some(held) {
      state.put_at(held.before)
      set_paused(false)
    }
  }
}

fn set_paused(is_paused: Bool) {
  if edit @voyage is some(trip) { trip.is_paused = is_paused }
}

fn grip_at(place: Place) -> Grip {
  claim identical(result.before, state.current.center)

  Grip { spot: state.current.spot_at(place), before: state.current.center }
}

fn carry_to(place: Place) {
  claim identical(state.current.outline, old state.current.outline)
  claim identical(state.current.turn, old state.current.turn)
  claim identical(comparison.other, old comparison.other) and identical(@grip, old @grip)
  claim identical(@voyage?.goal, old @voyage?.goal)
  claim identical(@voyage?.turn_to_undo, old @voyage?.turn_to_undo)

  spot = @grip?.spot else return
  set_paused(true)
  state.put_at(state.current.center_to_put(spot, place))
}
