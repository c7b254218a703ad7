// A scene as the director set it down.
import ./square { Square }
import ./stage { Stage }

// A seat in the audience, or a place on the stage such as "door".
pub data Spot { name: Text, square: Square }

// Other code knows a role by its position in the cast.
pub data Role { name: Text, start: Square }

pub data Scene {
  title: Text = "Untitled scene",
  stage: Stage = Stage.new(),
  seats: List<Spot> = [],
  places: List<Spot> = [],
  cast: List<Role> = [],
}
