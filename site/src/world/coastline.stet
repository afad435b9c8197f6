// Makes a few headlands into a natural coast, by roughening it and then untying its knots.
import random
import ../geometry/sphere { Vector }

pub fn roughened(headlands: [Vector], edit rng: random.Rng) -> List<Vector> {
  var corners: List<Vector> = headlands
  for _ in 0..4 { corners = with_sides_bent(corners, edit rng) }
  corners
}

// Detail that's finer than this would be too small to see.
const shortest_side = 0.02

// Puts a corner in the middle of each side, a little way inland or out to sea.
fn with_sides_bent(corners: [Vector], edit rng: random.Rng) -> List<Vector> {
  var rough = List<Vector>()
  for i, from in corners {
    to = corners[(i + 1) % corners.size]
    rough.push(from)
    if (to - from).length() < shortest_side { continue }
    sideways = from.cross(to) * (rng.float() - 0.5) * 0.55
    rough.push((from.mix(to, 0.5) + sideways).normalize_or_zero())
  }

  rough
}

// Roughening can twist a narrow headland over itself. Going round the loop the other way unties it
// and moves no corner. It also shortens the coast, so the knots have to run out.
pub fn untied(take corners: List<Vector>) -> List<Vector> {
  while first_knot(corners) is some((earlier, later)) {
    // The two sides that cross cut the list in three.
    corners = with_loop_reversed(
      corners[..earlier + 1],
      corners[earlier + 1..later + 1],
      corners[later + 1..],
    )
  }

  corners
}

// A coast is a ring, so `tail` runs on into `head`. The loop is either that stretch or `between`,
// whichever has fewer corners.
fn with_loop_reversed(head: [Vector], between: [Vector], tail: [Vector]) -> List<Vector> {
  if between.size < tail.size + head.size { return head + between.reversed() + tail }
  around = (tail + head).reversed()
  (new_tail, new_head) = (around[..tail.size], around[tail.size..])
  new_head + between + new_tail
}

// Two sides that cross, by the corners that they start from. A coast is within one hemisphere, so
// it's enough that each has its ends on both sides of the other's great circle.
fn first_knot(corners: [Vector]) -> (Int, Int)? {
  for later in 2..corners.size {
    next = (later + 1) % corners.size
    (c, d) = (corners[later], corners[next])
    axis = c.cross(d)
    for earlier in 0..later - 1 {
      (a, b) = (corners[earlier], corners[earlier + 1])
      if earlier != next and straddles(axis, a, b) and straddles(a.cross(b), c, d) {
        return (earlier, later)
      }
    }
  }

  none
}

fn straddles(axis: Vector, a: Vector, b: Vector) -> Bool { axis.dot(a) * axis.dot(b) < 0.0 }
