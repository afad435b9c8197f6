// Helpers that read a drawn path back and measure it, with or without a browser.
import vectors { Vec3, vec2 }
import ../drawing/bounds { Bounds }
import ../geometry/sphere { Place }

// Each unbroken stroke of a path, in radii of the globe and with y pointing up.
pub fn read_path(path: Str) -> List<List<(F64, F64)>> {
  path.split('M').list()[1..].map(stroke => stroke.split('L').list().map(read_point))
}

fn read_point(text: Str) -> (F64, F64) {
  numbers = text.words().list().map(word => (word.to_float() else panic("no number")) / 10_000.0)
  (numbers[0], -numbers[1])
}

pub fn longest_jump(stroke: [(F64, F64)]) -> F64 {
  var longest = 0.0
  for i in 1..stroke.size {
    longest = max(longest, (stroke[i].0 - stroke[i - 1].0).hypot(stroke[i].1 - stroke[i - 1].1))
  }

  longest
}

// The same for a filled shape, counting the side that a browser closes it with.
pub fn longest_side(shape: [(F64, F64)]) -> F64 { longest_jump(shape + [shape[0]]) }

pub fn inked_length(stroke: [(F64, F64)]) -> F64 {
  var total = 0.0
  for i in 1..stroke.size { total += longest_jump(stroke[i - 1..i + 1]) }
  total
}

pub fn inked_area(shapes: [List<(F64, F64)>]) -> F64 {
  var twice = 0.0
  for shape in shapes {
    for i in 1..shape.size {
      twice += shape[i - 1].0 * shape[i].1 - shape[i - 1].1 * shape[i].0
    }
  }

  twice.abs() / 2.0
}

// Whether a browser would fill this point. It closes each shape, and fills what they wind round.
pub fn is_inked(shapes: [List<(F64, F64)>], point: (F64, F64)) -> Bool {
  (x, y) = point
  var winding = 0
  for shape in shapes {
    for i, a in shape {
      b = shape[(i + 1) % shape.size]
      if (a.0 <= x) == (b.0 <= x) { continue }
      if a.1 + (b.1 - a.1) * (x - a.0) / (b.0 - a.0) > y {
        winding += if a.0 < b.0 { 1 } else { -1 }
      }
    }
  }

  winding != 0
}

// The middle of a small shape that's drawn on the plate carrée.
pub fn middle_of(shape: [(F64, F64)]) -> Place {
  box = Bounds.around(shape.map(((x, y)) => vec2(x, y)))
  Place(box.center().x.to_degrees(), box.center().y.to_degrees())
}

// Casts the near side of the globe onto a board that touches it at 0°, 0°, where a coast's sides
// are straight. The page's drawing is checked against this, so it must call none of the page's
// code.
pub fn cast(local: Vec3<F64>) -> (F64, F64) { (local.x / local.z, local.y / local.z) }
