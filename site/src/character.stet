// A robot with all that makes it someone's own: its parts, chores, locks, paint and name.
import ./art/paint { Paint }
import ./design { Design }
import ./wording

// `given_name` is what its owner has typed, which may be nothing.
pub data Character { design: Design, paint: Paint, given_name: Text }

pub fn Character.name(self) -> Text { wording.name(@design.robot, @given_name) }
