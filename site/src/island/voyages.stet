// Trips that the island makes by itself, to the places where the maps are most interesting.
import ../geometry/sphere { Place }
import ../motion

pub table Destination | title: Str {
  equator             | "Equator"
  north               | "North"
  pole                | "Pole"
  edge                | "Edge"
}

pub fn Destination.from(self, start: Place) -> Place {
  match self {
    :equator => Place { ..start, latitude: 0.0 }
    :north => Place { ..start, latitude: 60.0 }
    :pole => Place { ..start, latitude: 90.0 }
    // An island that's near a pole reaches the edge already, so there'd be nothing new to see.
    :edge => Place(180.0, start.latitude.clamp(-45.0, 45.0))
  }
}

const voyage_seconds = 2.0

// Only a voyage home changes the island's turn. It undoes the one that it set off with.
pub type Course = away | home(start_turn: F64)

pub data Voyage { from: Place, goal: Place, course: Course, elapsed: F64 = 0.0 }

pub fn Voyage.is_over(self) -> Bool { @elapsed >= voyage_seconds }

pub fn Voyage.position(self) -> Place { @from.toward(@goal, @progress()) }

pub fn Voyage.turn(self) -> F64? {
  :home(start_turn) = @course else return none
  start_turn - start_turn * @progress()
}

fn Voyage.progress(self) -> F64 { motion.eased(@elapsed, 0.0, voyage_seconds) }
