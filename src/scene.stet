// A scene as the director set it down.
import ./stage { Stage }

pub data Scene { title: Text = "Untitled scene", stage: Stage = Stage.new() }
