// Islands for a reader who'd rather not draw one.
import ../world/lands { Atlas, Land }
import ./outline { Outline }
import ./plane { Coordinate }

pub table ReadyMade | title: Str {
  cat               | "Cat"
  star              | "Star"
  square            | "Square"
}

const cat_corners: List<(Coordinate, Coordinate)> = [
  (150, 60), (196, 102), (244, 102), (290, 60), (300, 140), (296, 184), (276, 220), (330, 268),
  (372, 336), (392, 410), (390, 470), (430, 462), (452, 426), (444, 362), (448, 308), (478, 268),
  (512, 266), (518, 294), (494, 322), (492, 362), (502, 432), (470, 500), (400, 530), (146, 530),
  (144, 502), (174, 484), (172, 400), (148, 320), (154, 264), (170, 222), (144, 186), (140, 140),
]

const star_corners: List<(Coordinate, Coordinate)> = [
  (300, 60), (362, 215), (528, 226), (400, 332), (441, 494),
  (300, 405), (159, 494), (200, 332), (72, 226), (238, 215),
]

const square_corners: List<(Coordinate, Coordinate)> = [
  (150, 150), (450, 150), (450, 450), (150, 450),
]

pub fn ReadyMade.outline(self) -> Outline {
  corners = match self {
    :cat => cat_corners
    :star => star_corners
    :square => square_corners
  }

  Outline(plane.dots_at(corners)) catch _ { panic("a ready-made island has a flaw") }
}

pub fn lifted(atlas: Atlas, land: Land) -> Outline { Outline.lifted(atlas.coasts_of(land)) }
