// Two ways from one place to another: a string pulled tight on the globe, and a ruler's straight
// line on a map. Both go as a bird flies, over land or sea.
import vectors { vec3 }
import ../geometry/figure { Figure }
import ../geometry/projection { Projection }
import ../geometry/sphere { Frame, Place, Vector }

pub data Route { from: Place, to: Place }

pub fn Route.string_km(self) -> F64 { @from.km_to(@to) }

pub fn Route.midpoint(self) -> Vector {
  sum = @from.vector() + @to.vector()

  // Every way to the opposite side of the globe is as short as any other, so this sets off east.
  if sum.length() < 1e-6 { return Frame.at(@from).to_world(vec3(1.0, 0.0, 0.0)) }
  sum / sum.length()
}

// The longitude that's in the middle of the maps, in whole degrees.
pub type Middle = Int where -180 <= it <= 180

// The longitude of the string's halfway point, or none if that's within 1 km of a pole.
pub fn Route.halfway_longitude(self) -> Middle? {
  halfway = Place.under(@midpoint())
  if halfway.km_to(Place(0.0, 90.0.copysign(halfway.latitude))) <= 1.0 { return none }
  halfway.longitude.round().to_int() else panic("a place has a longitude")
}

// This many degrees is about ten meters, which is too little to see.
const hair = 0.0001

// The turn of the globe that brings `middle` to the middle of the maps. A pin that's on their edge
// would be on both sides at once, so then it turns a hair further, to put the pin beside its
// string.
pub fn Route.map_frame(self, middle: Middle) -> Frame {
  exact = Frame.at(Place(F64(middle), 0.0))
  is_on_edge = [@from, @to].any(pin => exact.local_place(pin).longitude.abs() > 180.0 - hair / 2.0)
  if not is_on_edge { return exact }
  Frame.at(Place(F64(middle) + hair.copysign(exact.to_local(@midpoint()).x), 0.0))
}

// The pole that the string goes right over, as a latitude. A pin at "180°" stops just short of
// that, so these tests leave a little room.
fn Route.pole_on_way(self) -> F64? {
  are_meridians_opposite = (@to.longitude - @from.longitude).abs().is_near(180.0, 0.01)

  // Opposite places are on such meridians too, but their string sets off east.
  heading = Frame.at(@from).to_local(@midpoint())
  is_due_north_or_south = heading.x.abs() < heading.y.abs() * 0.002
  if are_meridians_opposite and is_due_north_or_south { 90.0.copysign(heading.y) } else { none }
}

// The stops to trace the string through. A pole has no longitude to say which way round it to go,
// so the string passes a hair from it, on the side that's between the pins on the maps.
pub fn Route.string(self, middle: Middle) -> List<Vector> {
  pole = @pole_on_way() else return [@from.vector(), @midpoint(), @to.vector()]
  frame = @map_frame(middle)
  between = (frame.local_place(@from).longitude + frame.local_place(@to).longitude) / 2.0
  beside_pole = frame.to_world(Place(between, pole - hair.copysign(pole)).vector())
  [@from.vector(), beside_pole, @to.vector()]
}

const ruler_steps = 200

// The ground that's under a straight line on the map.
pub fn Route.ruler(self, map: Projection, middle: Middle) -> List<Vector> {
  frame = @map_frame(middle)
  (start, end) = (map.point(frame.local_place(@from)), map.point(frame.local_place(@to)))
  List.filled_by(
    ruler_steps + 1,
    i => frame.to_world(map.place(start.mix(end, F64(i) / F64(ruler_steps))).vector()),
  )
}

pub fn Route.ruler_km(self, map: Projection, middle: Middle) -> F64 {
  stops = @ruler(map, middle)
  var length = 0.0
  for i in 1..stops.size { length += sphere.angle_between(stops[i - 1], stops[i]) }
  length * sphere.radius_km
}

// What becomes of the string on a map.
pub table Fate | label: Str {
  straight     | "Looks straight"
  bends        | "Bends"
  breaks       | "Breaks at the edge"
  runs_off     | "Runs off the map"
}

// A line looks straight if it bows by less than this share of its length.
const slightest_bow = 0.005

pub fn Route.fate_on(self, map: Projection, middle: Middle) -> Fate {
  if @string_km() < 1.0 { return :straight }
  traced = figure.line(@map_frame(middle).all_to_local(@string(middle)))
  if traced.is_split_on(map) { return :breaks }
  if traced.runs_off(map) { return :runs_off }
  if bow(traced, map) < slightest_bow { :straight } else { :bends }
}

fn bow(traced: Figure, map: Projection) -> F64 {
  points = traced.lines.flat_map(figure.places_along).map(place => map.point(place))
  chord = points[points.size - 1] - points[0]
  widest = points.map(point => (point - points[0]).cross(chord).abs()).max() else 0.0
  widest / chord.length_squared()
}
