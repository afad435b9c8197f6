// What the story shows at each point of the scroll.
import ../drawing/curl { Curl }
import ../drawing/surface { Surface }
import ../geometry/projection { Projection }
import ../motion { eased }

const globe_tilt = 0.4

// `progress` is 0 at the globe, 1 at the first map, 2 at the second, and so on. The picture rests
// for a while round each whole number, so that there's time to read.
pub fn surface_at(progress: F64) -> Surface {
  next = progress.floor().to_int_clamped(0, Projection.all.size - 1)
  (to, past) = (Projection.all[next], progress - F64(next))
  share = eased(past, 0.12, 0.88)
  if share == 1.0 { return :flat(to) }
  if next == 0 { return :curled(unrolled(past)) }
  from = Projection.all[next - 1]
  if share == 0.0 { :flat(from) } else { :between(from, to, share) }
}

// The globe opens at the poles, then unwraps, and at last stands up straight.
fn unrolled(progress: F64) -> Curl {
  Curl {
    upright: 1.0 - eased(progress, 0.02, 0.55),
    sideways: 1.0 - eased(progress, 0.15, 0.88),
    tilt: globe_tilt * (1.0 - eased(progress, 0.55, 0.88)),
  }
}

// How much is left of the globe's spin, which is undone as it opens so that every map is centered.
pub fn spin_left(progress: F64) -> F64 { 1.0 - eased(progress, 0.02, 0.7) }
