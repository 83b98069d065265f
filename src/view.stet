// The window that the replay is seen through. Places in it are measured from its top left corner.
import ./motion { Point }

pub const width = 1148.0
pub const height = 610.0

// Where the origin of the scene is, until the view moves sideways.
pub const origin = Point { x: 470.0, y: 310.0 }
