// The invented continents. Each is a few headlands, joined by a coast that's roughened at random.
import random
import ../geometry/sphere { Place, Vector }
import ./coastline

// The longitude and the latitude say where the name is printed.
pub table Land | title: Str | longitude: F64 | latitude: F64 {
  hrimland     | "Hrimland" | 51.0           | 70.0
  solmara      | "Solmara"  | 48.0           | 17.0
  norvane      | "Norvane"  | -120.0         | 50.0
  vespera      | "Vespera"  | -100.0         | -19.0
  ombria       | "Ombria"   | 146.0          | -16.0
  farsouth     | "Farsouth" | 0.0            | -78.0
}

// The headlands of the mainland, and then those of each of its isles, as longitudes and latitudes.
fn Land.headlands(self) -> List<List<(Int, Int)>> {
  match self {
    :hrimland => [
      [
        (14, 66), (30, 64), (42, 59), (52, 64), (72, 61), (90, 66), (80, 71), (96, 77), (70, 81),
        (46, 79), (20, 81), (6, 76), (22, 72),
      ],
    ]
    :solmara => [
      [
        (8, 10), (18, 26), (38, 33), (60, 28), (80, 32), (98, 20), (104, 6), (94, 2), (80, 10),
        (64, 8), (54, -2), (62, -12), (80, -10), (94, -18), (84, -32), (62, -38), (44, -30),
        (28, -34), (20, -18), (6, -10), (12, 0),
      ],
      [(72, 0), (78, 3), (84, -2), (77, -4)],
    ]
    :norvane => [
      [
        (168, 50), (-176, 62), (-156, 58), (-138, 68), (-112, 64), (-96, 56), (-76, 58), (-66, 44),
        (-82, 38), (-84, 22), (-100, 16), (-108, 32), (-124, 40), (-134, 26), (-152, 28),
        (-160, 42),
        (-176, 40),
      ],
    ]
    :vespera => [
      [
        (-146, -20), (-128, -8), (-110, -11), (-94, -4), (-74, 0), (-60, -14), (-68, -28),
        (-54, -40), (-66, -50), (-86, -42), (-96, -30), (-112, -40), (-132, -44), (-128, -30),
      ],
      [(-162, -10), (-156, -8), (-152, -14), (-159, -16)],
      [(-42, -47), (-34, -43), (-24, -48), (-33, -52)],
    ]
    :ombria => [
      [
        (126, 42), (142, 36), (152, 20), (150, 4), (161, -10), (156, -30), (136, -42), (122, -38),
        (134, -24), (130, -8), (136, 8), (130, 24), (118, 32),
      ],
      [(100, 48), (108, 53), (117, 48), (110, 44)],
    ]
    :farsouth => [
      [
        (0, -68), (30, -71), (60, -76), (90, -73), (108, -66), (124, -74), (150, -80), (178, -82),
        (-150, -80), (-120, -76), (-85, -79), (-56, -74), (-24, -70),
      ],
    ]
  }
}

// Every land's coasts. They share one run of random numbers, so they're all made together. That
// takes a while, so the page does it once, for `scenery.atlas`.
pub type Atlas { by_land: List<List<List<Vector>>> }

pub fn Atlas.new() -> Atlas {
  Atlas { by_land: rough_coasts().map(coasts => coasts.map(coast => coastline.untied(coast))) }
}

// The corners of the mainland, and then those of each isle.
pub fn Atlas.coasts_of(self, land: Land) -> read List<List<Vector>> { @by_land[Int(land)] }

// The seed is fixed, so that every reader sees the same world.
fn rough_coasts() -> List<List<List<Vector>>> {
  var rng = random.new(1569)
  Land.all.map(land => land.headlands().map(headlands => {
    corners = headlands.map(((east, north)) => Place(F64(east), F64(north)).vector())
    coastline.roughened(corners, edit rng)
  }))
}
