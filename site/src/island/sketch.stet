// An island that's being drawn, by clicking its corners or by tracing it freehand.
import json { Json }
import ./plane { Dot }

pub const most_corners = 600

// A dot that's nearer than this to the one before adds only the shake of a hand.
const spacing = 9

pub type Sketch { pub readonly dots: List<Dot> }
  claim @dots.size <= most_corners

pub Sketch is Json

pub fn Sketch.new() -> Sketch { Sketch { dots: [] } }

pub fn Sketch.is_full(self) -> Bool { @dots.size == most_corners }

// The coast closes by itself, so a click on the first corner adds nothing.
pub fn Sketch.add(edit self, dot: Dot) {
  if @is_full() or is_near(@dots.first(), dot) or is_near(@dots.last(), dot) { return }
  @dots.push(dot)
}

fn is_near(known: Dot?, dot: Dot) -> Bool {
  other = known else return false
  (dot.x - other.x).pow(2) + (dot.y - other.y).pow(2) < spacing * spacing
}

// The coast that the reader meant. A hand nearly always overshoots where it began, or ties a small
// knot on the way, so those loops are cut off. If they'd take over a quarter of the corners, or a
// twentieth of the land, it's a real tangle, and is left for her to see and mend.
pub fn Sketch.coast(self) -> List<Dot> {
  var kept = @dots, lost_corners = 0, lost_land = 0
  while plane.first_crossing(kept) is some((earlier, later)) {
    (smaller, larger) = loops_at(kept, earlier, later)
    lost_corners += smaller.size - 1
    lost_land += most_land(smaller)
    if lost_corners * 4 > @dots.size { return @dots }
    kept = larger
  }

  if lost_land * 20 > fan(kept).sum().abs() { @dots } else { kept }
}

// The smaller and the larger of the loops that two sides make by meeting. Each has a corner there.
fn loops_at(dots: [Dot], earlier: Int, later: Int) -> (List<Dot>, List<Dot>) {
  knot = meeting_of(dots[earlier], dots[earlier + 1], dots[later], dots[(later + 1) % dots.size])
  between = [knot] + dots[earlier + 1..later + 1]
  around = dots[..earlier + 1] + [knot] + dots[later + 1..]
  if most_land(between) < most_land(around) { (between, around) } else { (around, between) }
}

// Where the side from `a` to `b` meets the side from `c` to `d`, to the nearest dot.
fn meeting_of(a: Dot, b: Dot, c: Dot, d: Dot) -> Dot {
  (before, after) = (plane.twice_area(c, d, a).abs(), plane.twice_area(c, d, b).abs())
  whole = before + after

  // Sides that lie along each other share the middle two of their ends.
  if whole == 0 { return [a, b, c, d].sorted_by(dot => (dot.x, dot.y))[1] }
  Dot {
    x: (a.x * after + b.x * before + whole / 2) / whole,
    y: (a.y * after + b.y * before + whole / 2) / whole,
  }
}

// A loop may cross itself too, and its parts mustn't cancel each other out.
fn most_land(ring: [Dot]) -> Int { fan(ring).sum(triangle => triangle.abs()) }

// Twice the signed area of each triangle between the first corner and a side.
fn fan(ring: [Dot]) -> List<Int> {
  List.filled_by(ring.size, i => plane.twice_area(ring[0], ring[i], ring[(i + 1) % ring.size]))
}
