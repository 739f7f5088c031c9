// The network that the drawing shows, and what's silent in it.
import ../rules/coverage { Coverage }
import ./desk
import ./selection
import ./trial

pub live tree = desk.tree
pub live down = trial.down
pub live left = Coverage(@tree, @down)

// The radio path whose profile is drawn.
pub live path = selection.path
