// Something that lies still, for the island to be compared with.
import ../geometry/sphere { Place, Vector }
import ../world/lands { Atlas, Land }
import ./island { Island }
import ./survey { Survey }

pub type Yardstick {
  // It's none for a copy that the reader has left.
  pub readonly land: Land?,
  pub readonly coasts: List<List<Vector>>,
  pub readonly center: Place,
  true_area: F64,
  surveys: List<Survey>,
}

pub fn Yardstick.of_land(atlas: Atlas, land: Land) -> Yardstick {
  coasts = atlas.coasts_of(land)
  true_area = sphere.total_area(coasts)
  Yardstick {
    land,
    coasts,
    center: sphere.balance_point(coasts),
    true_area,
    surveys: survey.of_coasts(coasts, true_area),
  }
}

pub fn Yardstick.copy_of(subject: Island) -> Yardstick {
  Yardstick {
    land: none,
    coasts: subject.coasts(),
    center: subject.center,
    true_area: subject.true_area(),
    surveys: survey.on_every_map(subject),
  }
}

pub fn Yardstick.name(self) -> Str { @land?.title else "the copy" }

pub fn Yardstick.true_share(self, subject: Island) -> F64 { subject.true_area() / @true_area }

// No move changes an island's outline, so none changes its true share.
pub proof fn true_share_goes_by_outline(other: Yardstick, here: Island, there: Island) {
  require identical(here.outline, there.outline)

  claim identical(other.true_share(here), other.true_share(there))
}

// The share by apparent areas, on the map that `seen` measured the island on. It's none if either
// is endless there.
pub fn Yardstick.apparent_share(self, subject: Island, seen: Survey) -> F64? {
  claim if seen.map.keeps == :areas { identical(result, some(@true_share(subject))) }

  // Measuring is a few millionths out, which could round a share the other way.
  if seen.map.keeps == :areas { return @true_share(subject) }
  @true_share(subject) * (try seen.growth) / (try @surveys[Int(seen.map)].growth)
}
