// The string, and the ways that its ends are moved.
import ../bench/pad { Aim, Gesture }
import ../geometry/sphere { Place }
import ./ports { Port }
import ./route { Route }

// Pairs of ports that each show something different.
pub table Example | title: Str          | from: Port    | to: Port {
  top             | "Over the top"      | :kestrel_bay  | :amberton
  edge            | "Across the edge"   | :lantern_quay | :sunset_sound
  equator         | "Along the equator" | :port_noon    | :saffron
  bottom          | "Under the world"   | :cape_sorrow  | :pearlmouth
}

pub fn Example.route(self) -> Route { Route { from: @from.place(), to: @to.place() } }

pub type End = from | to

// `before` is what a cancel puts back.
type Grip { end: End, before: Route }

pub var current = Example.top.route()
pub var shows_ruler = true
var grip: Grip? = none

pub fn show_ruler(is_shown: Bool) { @shows_ruler = is_shown }

pub fn show(example: Example) { @current = example.route() }

pub fn tie(end: End, place: Place) {
  match end {
    :from => @current.from = place
    :to => @current.to = place
  }
}

pub fn follow(gesture: Gesture) {
  match gesture {
    :press(aim) => @grip = Grip { end: nearer_end(aim), before: @current }
    :drag(place) => carry_to(place)
    :release(place) => {
      carry_to(place)
      @grip = none
    }
    :cancel => if @grip.take() is some(held) { @current = held.before }
  }
}

fn nearer_end(aim: Aim) -> End {
  if aim.distance_to(@current.from) < aim.distance_to(@current.to) { :from } else { :to }
}

fn carry_to(place: Place) {
  end = @grip?.end else return
  tie(end, ports.moor(place))
}
