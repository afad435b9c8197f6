// The ways that the island is chosen and moved. They're kept apart from the island's var, so that
// every move has to go through `state.put_at` or `state.turn_to`, which are proved to keep its
// outline.
import ../bench/pad { Gesture }
import ../geometry/sphere { Place, Vector }
import ../motion
import ./comparison
import ./outline { Outline }
import ./state
import ./voyages { Voyage }

type Grip {
  // The part of the outline that's held.
  spot: Vector,
  // Where a cancel puts the island back.
  before: Place,
  // A voyage waits while the island is held, unless it's the last thing that the reader asked for.
  // The keys can ask for one during a press, and that sails until the pointer next moves.
  lets_sail: Bool = false,
}

var grip: Grip? = none
var voyage: Voyage? = none

pub fn move_to(place: Place) {
  claim identical(state.current.outline, old state.current.outline)
  claim identical(comparison.other, old comparison.other)

  @voyage = none
  settle_at(place)
}

// A cancel undoes the drag alone, and not a move that was made some other way meanwhile.
fn settle_at(place: Place) {
  state.put_at(place)
  if edit @grip is some(held) { held.before = state.current.center }
}

pub fn turn_to(degrees: F64) {
  claim identical(state.current.outline, old state.current.outline)
  claim identical(comparison.other, old comparison.other)

  @voyage = none
  state.turn_to(degrees)
}

pub fn sail_to(goal: Place) {
  claim identical(state.current.outline, old state.current.outline)
  claim identical(comparison.other, old comparison.other)

  ask_for(Voyage { from: state.current.center, goal, course: :away })
}

pub fn sail_home() {
  claim identical(state.current.outline, old state.current.outline)
  claim identical(comparison.other, old comparison.other)

  ask_for(voyage_home())
}

pub fn lay_on_top() {
  claim identical(state.current.outline, old state.current.outline)
  claim identical(comparison.other, old comparison.other)

  if comparison.other is some(other) { sail_to(other.center) }
}

fn voyage_home() -> Voyage {
  Voyage {
    from: state.current.center,
    goal: state.current.outline.origin else state.home,
    course: :home(state.current.turn),
  }
}

fn ask_for(trip: Voyage) {
  if edit @grip is some(held) { held.lets_sail = true }
  set_off(trip)
}

// With less motion, it arrives at once.
fn set_off(trip: Voyage) {
  if motion.is_reduced() {
    move_to(trip.goal)
    if trip.course is :home(_) { turn_to(0.0) }
  } else {
    @voyage = trip
  }
}

pub fn choose(shape: Outline) {
  state.choose(shape)
  take_over()
}

// A new island carries on with the last one's drag or voyage. But a land has to stay where it was
// lifted, and no island should go on to another's home.
fn take_over() {
  claim identical(state.current.outline, old state.current.outline)
  claim identical(comparison.other, old comparison.other)

  if state.current.outline.origin is not none { (@grip, @voyage) = (none, none) }
  if @voyage?.course is some(:home(_)) { set_off(voyage_home()) }
}

task sail {
  run while @voyage is not none and (@grip?.lets_sail else true)

  await motion.each_frame(seconds => sail_on(seconds))
}

fn sail_on(seconds: F64) {
  claim identical(state.current.outline, old state.current.outline)
  claim identical(comparison.other, old comparison.other)

  var trip = @voyage else return
  trip.elapsed += seconds
  settle_at(trip.position())
  if trip.turn() is some(degrees) { state.turn_to(degrees) }
  @voyage = if trip.is_over() { none } else { trip }
}

pub fn follow(gesture: Gesture) {
  claim identical(state.current.outline, old state.current.outline)
  claim identical(comparison.other, old comparison.other)

  // Any touch may yet turn out to be a scroll, which cancels it. So only a release can end a
  // voyage, and a cancel puts the island back.
  claim identical(state.current.turn, old state.current.turn)
  claim if gesture is :release(_) and old @grip is not none {
    @voyage is none
  } else {
    identical(@voyage, old @voyage)
  }

  claim match gesture {
    :press(_) => @grip is some(held) and identical(held.before, old state.current.center)
    :drag(_) =>
      identical(@grip?.spot, old @grip?.spot) and identical(@grip?.before, old @grip?.before)
    :release(_) => @grip is none
    :cancel => if old @grip is some(held) and held.before.is_on_map() {
      state.current.center == held.before
    }
  }

  match gesture {
    :press(aim) => @grip = grip_at(aim.place())
    :drag(place) => carry_to(place)
    :release(place) => {
      carry_to(place)
      if @grip.take() is not none { @voyage = none }
    }
    :cancel => if @grip.take() is some(held) { state.put_at(held.before) }
  }
}

fn grip_at(place: Place) -> Grip {
  claim identical(result.before, state.current.center)

  Grip { spot: state.current.spot_at(place), before: state.current.center }
}

fn carry_to(place: Place) {
  claim identical(state.current.outline, old state.current.outline)
  claim identical(state.current.turn, old state.current.turn)
  claim identical(comparison.other, old comparison.other)
  claim identical(@voyage, old @voyage)
  claim identical(@grip?.spot, old @grip?.spot) and identical(@grip?.before, old @grip?.before)

  held = @grip else return
  @grip = Grip { ..held, lets_sail: false }
  state.put_at(state.current.center_to_put(held.spot, place))
}
