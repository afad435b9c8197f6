// Two ways from one place to another: a string pulled tight on the globe, and a ruler's straight
// line on a map. Both go as a bird flies, over land or sea.
import vectors { vec3 }
import ../geometry/figure { Figure }
import ../geometry/projection { Projection }
import ../geometry/sphere { Frame, Place, Vector }
import ./ports

pub data Route { from: Place, to: Place }

pub fn Route.string_km(self) -> F64 { @from.km_to(@to) }

pub fn Route.midpoint(self) -> Vector {
  sum = @from.vector() + @to.vector()

  // Every way to the opposite side of the globe is as short as any other, so this sets off east.
  if sum.length() < 1e-6 { return Frame.at(@from).to_world(vec3(1.0, 0.0, 0.0)) }
  sum / sum.length()
}

// The longitude that's in the middle of the maps, in whole degrees.
pub type Middle = Int where -180 <= it <= 180

// The longitude of the string's halfway point, or none if that's within 1 km of a pole.
pub fn Route.halfway_longitude(self) -> Middle? {
  halfway = Place.under(@midpoint())
  if halfway.km_to(Place(0.0, 90.0.copysign(halfway.latitude))) <= 1.0 { return none }
  halfway.longitude.round().to_int() else panic("a place has a longitude")
}

// A pin at "180°" is a little short of that, but a string from there to 0° still counts as going
// over the pole. So meridians are opposite if they're within this many degrees of it.
const meridian_slack = 10.0 * ports.short_of_180

// Such a string also leans off its meridian, as so much sideways for each step along. It leans most
// when its pins are nearly opposite, and the sliders can bring them within 1° of that. It then
// leans by `short_of_180` in that one degree, and this allows twice as much.
const most_lean = 2.0 * ports.short_of_180

// The pole that the string goes right over, as a latitude.
fn Route.pole_on_way(self) -> F64? {
  are_meridians_opposite = (@to.longitude - @from.longitude).abs().is_near(180.0, meridian_slack)

  // Opposite places are on such meridians too, but their string sets off east.
  heading = Frame.at(@from).to_local(@midpoint())
  is_due_north_or_south = heading.x.abs() < heading.y.abs() * most_lean
  if are_meridians_opposite and is_due_north_or_south { 90.0.copysign(heading.y) } else { none }
}

// A route as it lies on the maps, once they have a middle. All that depends on both is here.
pub type Chart {
  route: Route,
  middle: Middle,
  // The turn of the globe that brings that longitude to the middle of the maps.
  pub readonly frame: Frame,
}

// A pin that's on the maps' edge would be on both sides at once. So then they turn this many
// degrees further, which is about ten meters, to put the pin beside its string. It's well under
// `ports.short_of_180`, so a pin at "180°" keeps its side.
const edge_nudge = 0.0001

pub fn Chart.new(route: Route, middle: Middle) -> Chart {
  exact = Frame.at(Place(F64(middle), 0.0))
  is_on_edge = [route.from, route.to].any(
    pin => exact.local_place(pin).longitude.abs() > 180.0 - edge_nudge / 2.0
  )
  if not is_on_edge { return Chart { route, middle, frame: exact } }
  nudge = edge_nudge.copysign(exact.to_local(route.midpoint()).x)
  Chart { route, middle, frame: Frame.at(Place(F64(middle) + nudge, 0.0)) }
}

// Where the From and the To pin are on the maps, which count longitudes from their middle.
pub fn Chart.pins(self) -> (Place, Place) {
  (@frame.local_place(@route.from), @frame.local_place(@route.to))
}

// The place on the globe that a place on the maps stands for.
pub fn Chart.true_place(self, on_map: Place) -> Place {
  Place(on_map.longitude + F64(@middle), on_map.latitude)
}

// A pole has no longitude to say which way round it to go. So a string passes this many degrees
// from it, which is too little to see, on the side that's between the pins on the maps.
const pole_clearance = 0.0001

// The stops to trace the string through.
pub fn Chart.string(self) -> List<Vector> {
  pole =
    @route.pole_on_way() else return [@route.from.vector(), @route.midpoint(), @route.to.vector()]
  (from, to) = @pins()
  beside_pole = Place((from.longitude + to.longitude) / 2.0, pole - pole_clearance.copysign(pole))
  [@route.from.vector(), @frame.to_world(beside_pole.vector()), @route.to.vector()]
}

const ruler_steps = 200

// The ground that's under a straight line on the map.
pub fn Chart.ruler(self, map: Projection) -> List<Vector> {
  (from, to) = @pins()
  (start, end) = (map.point(from), map.point(to))
  List.filled_by(
    ruler_steps + 1,
    i => @frame.to_world(map.place(start.mix(end, F64(i) / F64(ruler_steps))).vector()),
  )
}

pub fn Chart.ruler_km(self, map: Projection) -> F64 {
  stops = @ruler(map)
  var length = 0.0
  for i in 1..stops.size { length += sphere.angle_between(stops[i - 1], stops[i]) }
  length * sphere.radius_km
}

// What becomes of the string on a map.
pub table Fate | label: Str {
  straight     | "Looks straight"
  bends        | "Bends"
  breaks       | "Breaks at the edge"
  runs_off     | "Runs off the map"
}

// A line looks straight if it bows by less than this share of its length.
const slightest_bow = 0.005

pub fn Chart.fate_on(self, map: Projection) -> Fate {
  if @route.string_km() < 1.0 { return :straight }
  traced = figure.line(@frame.all_to_local(@string()))
  if traced.is_split_on(map) { return :breaks }
  if traced.runs_off(map) { return :runs_off }
  if bow(traced, map) < slightest_bow { :straight } else { :bends }
}

fn bow(traced: Figure, map: Projection) -> F64 {
  points = traced.lines.flat_map(figure.places_along).map(place => map.point(place))
  chord = points[points.size - 1] - points[0]
  widest = points.map(point => (point - points[0]).cross(chord).abs()).max() else 0.0
  widest / chord.length_squared()
}
