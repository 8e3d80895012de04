import ./sample_robots { benny, pip }

// There are enough robots to fill a catalog, and few enough that the same one often comes twice.
type Number = Int where 0 <= it < 16
type Step = keep(Number) | replace(Number, Number) | move(Number, Way) | remove(Number) | put_back

fn numbered(number: Int) -> Character { benny(given_name: "No. {number}") }

fn entry_of(number: Int) -> Entry { character.write(numbered(number)) }

// The list that a step should leave, or none if it's refused.
fn modeled(step: Step, kept: List<Int>, before: List<Int>?) -> List<Int>? {
  match step {
    :keep(new) => if kept.has(new) or kept.size == 12 { none } else { kept + [new] }
    :replace(gone, new) => if not kept.has(gone) or (new != gone and kept.has(new)) {
      none
    } else {
      kept.map(other => if other == gone { new } else { other })
    }
    :move(moved, way) => {
      at = try kept.find(moved)
      passed = try kept.get(if way == :earlier { at - 1 } else { at + 1 })
      kept.map(other => if other == moved {
        passed
      } else if other == passed {
        moved
      } else {
        other
      })
    }
    :remove(gone) => if kept.has(gone) { kept.filter(other => other != gone) } else { none }
    :put_back => before
  }
}

fn change_for(step: Step, catalog: Catalog) -> Change {
  match step {
    :keep(new) => :keep(numbered(new))
    :replace(gone, new) => :replace(entry_of(gone), numbered(new))
    :move(moved, way) => :move(entry_of(moved), way)
    :remove(gone) => :remove(entry_of(gone))
    :put_back => :put_back(catalog.taken?.entry else entry_of(0))
  }
}

fn is_accepted(edit catalog: Catalog, change: Change) -> Bool {
  catalog.apply(change) catch _ { return false }
  true
}

test "a catalog that's saved after each step agrees with a plain list" (
  first_size: Number,
  steps: List<Step>,
) {
  set_time_limit(120s)
  var text = "", kept = List<Int>(), before: List<Int>? = none
  for step in List.filled_by(first_size, number => Step.keep(number)) + steps {
    var catalog = read(text)
    expected = modeled(step, kept, before)
    expect is_accepted(edit catalog, change_for(step, catalog)) == (expected is not none)
    if expected is some(next) and next != kept {
      before = if step is :replace(_, _) | :remove(_) { kept } else { none }
      kept = next
    }

    text = write(catalog)
    expect read(text).entries == kept.map(entry_of)
    expect (read(text).taken is none) == (before is none)
  }
}

test "whatever was saved, a change leaves the other entries as they were" (lines: List<Text>) {
  var catalog = read(lines.join("\n"))
  expect read(write(catalog)) == catalog
  entries = copy catalog.entries
  if is_accepted(edit catalog, :keep(pip())) {
    expect read(write(catalog)).entries == entries + [character.write(pip())]
  } else {
    expect entries.size >= 12
  }
}

// `write` and `read` could change together, which would lose what people have kept.
test "a catalog that someone has saved is still read and written as it was" {
  (text, was_replaced) = each(("+a\n-b\n+c", false), ("+a\n<b\n+c", true))
  catalog = Catalog { entries: ["a", "c"], taken: Taken { entry: "b", at: 1, was_replaced } }
  expect read(text) == catalog and write(catalog) == text
}

test "a line that has lost its mark, or its replacement, isn't lost itself" {
  expect read("a\n+b\n\n").entries == ["a", "b", "", ""]
  expect read("+a\n<b").taken == Taken { entry: "b", at: 1, was_replaced: false }
}

test "a tab that's out of date can't put back another robot than the one that it shows" {
  var catalog = read("+a\n-b")
  expect catalog.apply(:put_back("c")) fails Refusal.stale
}
