// The rectangle that some points fit in.
import ../geometry/projection { Point }

pub data Bounds { low: Point, high: Point }

pub fn Bounds.around(points: [Point]) -> Bounds {
  var low = points[0], high = points[0]
  for point in points { (low, high) = (low.min(point), high.max(point)) }
  Bounds { low, high }
}

pub fn Bounds.center(self) -> Point { @low.mix(@high, 0.5) }

// Half of the width and half of the height.
pub fn Bounds.reach(self) -> Point { (@high - @low) / 2.0 }
