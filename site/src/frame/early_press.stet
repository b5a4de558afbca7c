// A press that begins too soon after a throw does nothing to the results that the throw brings up.
// It's the game that keeps such a press from bowling, by `game.can_bowl`.
import ../game

// This and the next are about the latest press.
var began_too_soon = false

// The results may open while that press is still held.
pub live is_too_soon_for_results = @began_too_soon and game.phase == :closed

pub fn note_press() { @began_too_soon = game.is_recovering }
