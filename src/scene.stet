// A scene as the director set it down.
import ./square { Square }
import ./stage { Stage }

// A seat in the audience, or a place on the stage such as "door".
pub data Spot { name: Text, square: Square }

// Other code knows a role by its position in the cast.
pub data Role { name: Text, start: Square }

pub type Steps = Size where it >= 1

// A line, or a stage direction if nobody speaks. It lasts `steps` steps, and after the last of them
// each role is due on its square in `marks`.
pub data Cue { line_number: Int, speaker: Size?, words: Text, steps: Steps, marks: List<Square> }

// A run of cues that's practised as one.
pub data Passage { title: Text, cues: List<Cue> }

pub type Title = Text where not it.is_empty()

pub data Scene {
  title: Title? = none,
  stage: Stage = Stage.new(),
  seats: List<Spot> = [],
  places: List<Spot> = [],
  cast: List<Role> = [],
  passages: List<Passage> = [],
}

pub fn Scene.heading(self) -> Text { @title else "Untitled scene" }

// What the scene in the file at `path` is known by, from one sitting to the next.
pub fn Scene.name(self, path: Str) -> Text { @title else path.cut_last('/').1 else path }

// Returns "door (C1)" for a square that has a name, and "C1" for any other.
pub fn Scene.describe(self, square: Square) -> Text {
  place = @places.first_where(place => place.square == square) else return square.name()
  "{place.name} ({square.name()})"
}
