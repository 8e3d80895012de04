// What a robot is called.
import unicode
import ./parts { Part }
import ./robot { Robot }

// A longer name wouldn't fit under the portrait.
pub const longest_name = 24

// A robot is named for its face, until its owner thinks of something better.
pub fn pet_name(robot: Robot) -> Str {
  match robot.build.get(:head) else Part.box_head {
    :dome_head => "Pip"
    :cat_head => "Mittens"
    :television => "Telly"
    :bookworm => "Professor Page"
    :spyglass => "Blinky"
    :radio => "Marconi"
    else => "Benny"
  }
}

pub fn shortened(name: Str) -> Text {
  var kept = ""
  for letter in name.chars {
    if kept.char_count() == longest_name { break }
    kept.push_char(letter)
  }

  kept
}

// What the robot is called, given what its owner has typed.
pub fn name(robot: Robot, given: Str) -> Text {
  trimmed = unicode.trim(given)
  if trimmed.is_empty() { pet_name(robot) } else { trimmed }
}
