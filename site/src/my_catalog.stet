// The robots that someone has kept, in order. Each is held as the text that it was saved as, so one
// that can't be read is never changed or lost by a change to the others.
import ./character { Character, Entry }

part proofs/my_catalog

pub const capacity = 12

// What the latest change took from the position `at`, which "Put it back" restores.
pub data Taken { entry: Entry, at: Size, was_replaced: Bool }

pub type Catalog { pub readonly entries: List<Entry>, pub readonly taken: Taken? }
  claim if @taken is some(taken) {
    if taken.was_replaced { taken.at < @entries.size } else { taken.at <= @entries.size }
  }

pub table Way | step: Int {
  earlier     | -1
  later       | 1
}

// A robot is named by its entry and not by its position, since another tab may have moved it.
pub type Change =
  | keep(Character)
  | replace(Entry, Character)
  | move(Entry, Way)
  | remove(Entry)
  | put_back(Entry)

// A change is `stale` if another tab has already changed what it's about, and `unsaved` if the
// browser won't save it.
pub type Refusal = twin | full | at_end(Way) | stale | unsaved

pub fn Catalog.new() -> Catalog { Catalog { entries: [], taken: none } }

pub fn Catalog.apply(edit self, change: Change) {
  claim if fails { identical(self, old self) }
  claim @entries.size <= max(capacity, old @entries.size) or change is :put_back(_)

  // No robot is changed or lost but the one that the change is about.
  claim every entry in old @entries { @entries.has(entry) or is_given_up(entry, change, old self) }

  // "Put it back" brings back the very list that there was, and any other change ends the offer.
  claim if succeeds and change is :replace(_, _) | :remove(_) {
    identical(self, old self) or (@taken is not none and restored(self) == old @entries)
  }

  claim if succeeds and change is :keep(_) | :move(_, _) | :put_back(_) { @taken is none }

  // Replacing a robot with itself is no change, however its name was typed.
  claim if change is :replace(entry, robot) and holds_twin(entry, robot) {
    identical(self, old self)
  }

  match change {
    :keep(robot) => @keep(robot)
    :replace(entry, robot) => @replace(entry, robot)
    :move(entry, way) => @move(entry, way)
    :remove(entry) => @remove(entry)
    :put_back(entry) => @put_back(entry)
  }
}

pub spec fn is_given_up(entry: Str, change: Change, before: Catalog) -> Bool {
  match change {
    :replace(gone, _) | :remove(gone) => entry == gone
    :put_back(_) =>
      before.taken is some(taken) and taken.was_replaced and before.entries[taken.at] == entry
    else => false
  }
}

spec fn restored(catalog: Catalog) -> [Entry] {
  taken = catalog.taken else return catalog.entries
  rest = if taken.was_replaced { taken.at + 1 } else { taken.at }
  catalog.entries[..taken.at] + [taken.entry] + catalog.entries[rest..]
}

fn Catalog.keep(edit self, robot: Character) {
  spec before = old @entries
  claim succeeds == (before.size < 12 and every entry in before { not holds_twin(entry, robot) })
  claim if succeeds {
    @entries.size == before.size + 1
      and @entries[..before.size] == before
      and character.holds(@entries[before.size], robot)
  }

  if @entries.any(entry => holds_twin(entry, robot)) { fail Refusal.twin }
  if @entries.size >= capacity { fail Refusal.full }
  @entries.push(character.write(robot))
  @taken = none
}

fn Catalog.replace(edit self, entry: Entry, robot: Character) {
  spec before = old @entries
  claim succeeds
    == (before.has(entry)
      and every other in before { other == entry or not holds_twin(other, robot) })
  claim if succeeds and not holds_twin(entry, robot) {
    before.find(entry) is some(at)
      and @entries.size == before.size
      and character.holds(@entries[at], robot)
      and every i, other in before { i == at or @entries[i] == other }
  }

  at = @entries.find(entry) else fail Refusal.stale
  if @entries.any(other => other != entry and holds_twin(other, robot)) { fail Refusal.twin }

  // That's no change, so what could be put back still can.
  if holds_twin(entry, robot) { return }
  @entries[at] = character.write(robot)
  @taken = Taken { entry, at, was_replaced: true }
}

fn Catalog.move(edit self, entry: Entry, way: Way) {
  spec before = old @entries
  claim if before.find(entry) is some(from) {
    to = if way == :earlier { from - 1 } else { from + 1 }
    succeeds == (0 <= to < before.size)
      and (fails
        or (@entries.size == before.size
          and @entries[to] == entry
          and @entries[from] == before[to]
          and every i, other in before { i == from or i == to or @entries[i] == other }))
  }

  at = @entries.find(entry) else fail Refusal.stale
  if not 0 <= at + way.step < @entries.size { fail Refusal.at_end(way) }
  @entries.swap(at, at + way.step)
  @taken = none
}

fn Catalog.remove(edit self, entry: Entry) {
  spec before = old @entries
  claim if before.find(entry) is some(at) {
    succeeds and @entries == before[..at] + before[at + 1..]
  }

  at = @entries.find(entry) else fail Refusal.stale
  @taken = Taken { entry: @entries.remove(at), at, was_replaced: false }
}

fn Catalog.put_back(edit self, entry: Entry) {
  claim succeeds == (old @taken?.entry == entry)
  claim if succeeds { @entries == restored(old self) }

  taken = copy @taken else fail Refusal.stale
  if taken.entry != entry { fail Refusal.stale }
  if taken.was_replaced { @entries[taken.at] = entry } else { @entries.insert(taken.at, entry) }
  @taken = none
}

pub fn holds_twin(entry: Str, robot: Character) -> Bool {
  character.read(entry) is some(kept) and kept.is_twin_of(robot)
}

// The saved text has a line for each entry, so that damage to one can't spread. Each begins with
// one of these marks. What was taken stays in its place, so Remove needs no room in a full browser.
const kept_mark = "+"
const removed_mark = "-"
const replaced_mark = "<"

pub fn write(catalog: Catalog) -> Text {
  claim spells(result, catalog)

  lines = lines_for(catalog)
  lines.join("\n")
}

fn lines_for(catalog: Catalog) -> List<Text> {
  claim are_lines_of(result, catalog)
  claim every line in result { line.size > 0 and not line.has('\n') }

  var lines = catalog.entries.map(entry => "{kept_mark}{entry}")
  if catalog.taken is some(taken) {
    mark = if taken.was_replaced { replaced_mark } else { removed_mark }
    lines.insert(taken.at, "{mark}{taken.entry}")
  }

  lines
}

// Any text is a catalog, though its entries may not be robots.
pub fn read(text: Str) -> Catalog {
  claim every meant: Catalog {
    if spells(text, meant) { result == meant }
  }

  if text.is_empty() { Catalog() } else { from_lines(text.split('\n').list()) }
}

fn from_lines(lines: [Str]) -> Catalog {
  claim every meant: Catalog {
    if are_lines_of(lines, meant) { result == meant }
  }

  var entries = lines.map(line => Entry(unmarked(line)))
  at = lines.find_where(is_taken) else return Catalog { entries, taken: none }
  entry = entries.remove(at)
  was_replaced = lines[at].starts_with(replaced_mark) and at < entries.size
  Catalog { entries, taken: Taken { entry, at, was_replaced } }
}

fn is_taken(line: Str) -> Bool {
  line.starts_with(removed_mark) or line.starts_with(replaced_mark)
}

fn unmarked(line: Str) -> Str {
  if line.starts_with(kept_mark) or is_taken(line) { line[1..] } else { line }
}
