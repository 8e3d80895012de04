// The robots that someone has kept, in order. Each is held as the text that it was saved as, so one
// that can't be read is never changed or lost by a change to the others.
import ./character { Character, Entry }

pub const capacity = 12

// What the latest change took from the position `at`, which "Put it back" restores.
pub data Taken { entry: Entry, at: Size, was_replaced: Bool }

pub type Catalog { pub readonly entries: List<Entry>, pub readonly taken: Taken? }
  claim if @taken is some(taken) {
    if taken.was_replaced { taken.at < @entries.size } else { taken.at <= @entries.size }
  }

pub table Way | step: Int {
  earlier     | -1
  later       | 1
}

// A robot is named by its entry and not by its position, since another tab may have moved it.
pub type Change =
  | keep(Character)
  | replace(Entry, Character)
  | move(Entry, Way)
  | remove(Entry)
  | put_back(Entry)

// A change is `stale` if another tab has already changed what it's about, and `unsaved` if the
// browser won't save it.
pub type Refusal = twin | full | at_end(Way) | stale | unsaved

pub fn Catalog.new() -> Catalog { Catalog { entries: [], taken: none } }

pub fn Catalog.apply(edit self, change: Change) {
  match change {
    :keep(robot) => @keep(robot)
    :replace(entry, robot) => @replace(entry, robot)
    :move(entry, way) => @move(entry, way)
    :remove(entry) => @remove(entry)
    :put_back(entry) => @put_back(entry)
  }
}

fn Catalog.keep(edit self, robot: Character) {
  if @entries.any(entry => holds_twin(entry, robot)) { fail Refusal.twin }
  if @entries.size >= capacity { fail Refusal.full }
  @entries.push(character.write(robot))
  @taken = none
}

fn Catalog.replace(edit self, entry: Entry, robot: Character) {
  at = @entries.find(entry) else fail Refusal.stale
  if @entries.any(other => other != entry and holds_twin(other, robot)) { fail Refusal.twin }

  // That's no change, so what could be put back still can.
  next = character.write(robot)
  if next == entry { return }
  @entries[at] = next
  @taken = Taken { entry, at, was_replaced: true }
}

fn Catalog.move(edit self, entry: Entry, way: Way) {
  at = @entries.find(entry) else fail Refusal.stale
  if not 0 <= at + way.step < @entries.size { fail Refusal.at_end(way) }
  @entries.swap(at, at + way.step)
  @taken = none
}

fn Catalog.remove(edit self, entry: Entry) {
  at = @entries.find(entry) else fail Refusal.stale
  @taken = Taken { entry: @entries.remove(at), at, was_replaced: false }
}

fn Catalog.put_back(edit self, entry: Entry) {
  taken = copy @taken else fail Refusal.stale
  if taken.entry != entry { fail Refusal.stale }
  if taken.was_replaced { @entries[taken.at] = entry } else { @entries.insert(taken.at, entry) }
  @taken = none
}

fn holds_twin(entry: Str, robot: Character) -> Bool {
  character.read(entry) is some(kept) and kept.is_twin_of(robot)
}

// The saved text has a line for each entry, so that damage to one can't spread. Each begins with
// one of these marks. What was taken stays in its place, so Remove needs no room in a full browser.
const kept_mark = "+"
const removed_mark = "-"
const replaced_mark = "<"

pub fn write(catalog: Catalog) -> Text {
  var lines = catalog.entries.map(entry => "{kept_mark}{entry}")
  if catalog.taken is some(taken) {
    mark = if taken.was_replaced { replaced_mark } else { removed_mark }
    lines.insert(taken.at, "{mark}{taken.entry}")
  }

  lines.join("\n")
}

// Any text is a catalog, though its entries may not be robots.
pub fn read(text: Str) -> Catalog {
  if text.is_empty() { return Catalog() }
  lines = text.split('\n').list()
  var entries = lines.map(line => Entry(unmarked(line)))
  at = lines.find_where(is_taken) else return Catalog { entries, taken: none }
  entry = entries.remove(at)
  was_replaced = lines[at].starts_with(replaced_mark) and at < entries.size
  Catalog { entries, taken: Taken { entry, at, was_replaced } }
}

fn is_taken(line: Str) -> Bool {
  line.starts_with(removed_mark) or line.starts_with(replaced_mark)
}

fn unmarked(line: Str) -> Str {
  if line.starts_with(kept_mark) or is_taken(line) { line[1..] } else { line }
}
