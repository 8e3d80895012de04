// A robot with all that makes it someone's own: its parts, chores, locks, paint and name.
import json { Json }
import ./art/paint { Paint }
import ./design { Design }
import ./link { PaintedDesign }
import ./naming

// `given_name` is what its owner has typed, which may be nothing.
pub data Character { design: Design, paint: Paint, given_name: Text }

pub fn Character.name(self) -> Text { naming.name(@design.robot, @given_name) }

// The names are compared as they're shown, so a Pip who has been named "Pip" is still the same Pip.
pub fn Character.is_twin_of(self, other: Character) -> Bool {
  claim result
    == (link.is_same_design(@design, other.design)
      and @paint == other.paint
      and @name() == other.name())

  @design == other.design and @paint == other.paint and @name() == other.name()
}

// A character as it's kept. `robot` is its link's text, which lasts when parts.stet gains a part.
data Saved { robot: Text, name: Text }
Saved is Json { is_saved = true }

// One line of text, which may have been written by hand or by another version of the page.
pub type Entry = Text where not it.has('\n')

pub fn write(character: Character) -> Entry {
  claim holds(result, character)

  painted = PaintedDesign { design: character.design, paint: character.paint }
  proof link.reads_back(painted)
  json.encode(Saved { robot: link.write(painted), name: character.given_name })
}

// Returns none unless the entry holds a robot that keeps every rule.
pub fn read(entry: Str) -> Character? {
  saved = try json.try_decode<Saved>(entry)
  painted = try link.read(saved.robot)
  Character { design: painted.design, paint: painted.paint, given_name: saved.name }
}

// It has the same parts, chores, locks and paint, and its name was typed in the same way.
pub spec fn holds(entry: Str, character: Character) -> Bool {
  read(entry) is some(found)
    and link.is_same_design(found.design, character.design)
    and found.paint == character.paint
    and found.given_name == character.given_name
}
