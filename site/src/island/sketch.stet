// An island that's being drawn, by clicking its corners or by tracing it freehand.
import ./outline { Dot }

pub const most_corners = 600

// A dot that's nearer than this to the one before adds only the shake of a hand.
const spacing = 9

pub type Sketch { pub readonly dots: List<Dot> }
  claim @dots.size <= most_corners

pub fn Sketch.new() -> Sketch { Sketch { dots: [] } }

pub fn Sketch.is_full(self) -> Bool { @dots.size == most_corners }

// The coast closes by itself, so a click on the first corner adds nothing.
pub fn Sketch.add(edit self, dot: Dot) {
  if @is_full() or is_near(@dots.first(), dot) or is_near(@dots.last(), dot) { return }
  @dots.push(dot)
}

fn is_near(known: Dot?, dot: Dot) -> Bool {
  other = known else return false
  (dot.x - other.x).pow(2) + (dot.y - other.y).pow(2) < spacing * spacing
}

// The coast that the reader meant. A hand nearly always overshoots where it began, or ties a small
// knot on the way, so those loops are cut off. A real tangle is left for her to see and mend.
pub fn Sketch.coast(self) -> List<Dot> {
  var kept = @dots
  while outline.first_crossing(kept) is some((earlier, later)) {
    if 2 * (later - earlier) > kept.size {
      kept.truncate(later + 1)
      kept.remove_range(0, earlier + 1)
    } else {
      kept.remove_range(earlier + 1, later + 1)
    }

    if kept.size * 4 < @dots.size * 3 { return @dots }
  }

  kept
}
