// The string, the ways that its ends are moved, and the middle of its maps.
import ../bench/pad { Aim, Gesture }
import ../geometry/sphere { Place }
import ./ports { Port }
import ./route { Chart, Middle, Route }

// Pairs of ports that each show something different.
pub table Example | title: Str          | from: Port    | to: Port {
  top             | "Over the top"      | :kestrel_bay  | :amberton
  edge            | "Across the edge"   | :lantern_quay | :sunset_sound
  equator         | "Along the equator" | :port_noon    | :saffron
  bottom          | "Under the world"   | :cape_sorrow  | :pearlmouth
}

pub fn Example.route(self) -> Route { Route { from: @from.place(), to: @to.place() } }

pub type End = from | to
pub type Picture = map | globe

// `before` is what a cancel puts back.
type Grip { end: End, before: Route }

pub var current = Example.top.route()
pub var shows_ruler = true
pub var middle: Middle = 0
var grip: Grip? = none

pub live chart = Chart(@current, @middle)

pub fn show_ruler(is_shown: Bool) { @shows_ruler = is_shown }

// Nothing else changes, so setting the middle back undoes it all.
pub fn set_middle(longitude: Middle) {
  claim @middle == longitude
  claim identical(@current, old @current)
  claim identical(@current.string_km(), old @current.string_km())
  claim @shows_ruler == old @shows_ruler and identical(@grip, old @grip)

  @middle = longitude
}

pub fn center_on_string() {
  claim @middle == (@current.halfway_longitude() else old @middle)
  claim identical(@current, old @current)
  claim identical(@current.string_km(), old @current.string_km())
  claim @shows_ruler == old @shows_ruler and identical(@grip, old @grip)

  if @current.halfway_longitude() is some(longitude) { set_middle(longitude) }
}

pub fn show(example: Example) {
  claim @middle == old @middle

  @current = example.route()
}

pub fn tie(end: End, place: Place) {
  claim @middle == old @middle

  match end {
    :from => @current.from = place
    :to => @current.to = place
  }
}

pub fn follow(gesture: Gesture, on: Picture) {
  claim @middle == old @middle

  match gesture {
    :press(aim) => @grip = Grip { end: nearer_end(aim, on), before: @current }
    :drag(place) => carry_to(place, on)
    :release(place) => {
      carry_to(place, on)
      @grip = none
    }
    :cancel => if @grip.take() is some(held) { @current = held.before }
  }
}

// A gesture on the globe has true longitudes, like one on a map whose middle is 0°.
fn chart_for(on: Picture) -> Chart {
  if on == :map { @chart } else { Chart(@current, 0) }
}

fn nearer_end(aim: Aim, on: Picture) -> End {
  (from, to) = chart_for(on).pins()
  if aim.distance_to(from) < aim.distance_to(to) { :from } else { :to }
}

fn carry_to(place: Place, on: Picture) {
  end = @grip?.end else return
  tie(end, ports.moor(chart_for(on).true_place(place)))
}
