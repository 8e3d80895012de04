part of link

// A link brings back the robot that it was written from, with its chores, its locks and its paint.
pub proof fn reads_back(painted: PaintedDesign) {
  claim read(write(painted)) is some(found)
    and found.paint == painted.paint
    and is_same_design(found.design, painted.design)
}

pub spec fn is_same_design(one: Design, other: Design) -> Bool {
  layout.is_same(one.robot.build, other.robot.build)
    and (every chore: Chore { one.robot.chores.has(chore) == other.robot.chores.has(chore) })
    and every place: Place { one.locks.has(place) == other.locks.has(place) }
}

// Each word is true of the design, and each of its chores and parts has a word.
spec fn describes(words: [Word], design: Design) -> Bool {
  (every word in words { is_true_of(word, design) })
    and (every chore in design.robot.chores { words.has(:chore(chore)) })
    and every place, part in design.robot.build {
      words.has(:fitted(place, part, design.locks.has(place)))
    }
}

spec fn is_true_of(word: Word, design: Design) -> Bool {
  match word {
    :chore(chore) => design.robot.chores.has(chore)
    :fitted(place, part, is_locked) =>
      design.robot.build.get(place) == part and design.locks.has(place) == is_locked
  }
}

spec fn spells(text: [u8], paint: Paint, words: [Word]) -> Bool {
  pieces = text.parts('.')
  pieces.size == words.size + 1
    and pieces[0] == paint.name
    and every i, word in words { pieces[i + 1] == letters(word) }
}

spec fn letters(word: Word) -> [u8] {
  opaque
  match word {
    :chore(chore) => chore.name
    :fitted(place, part, false) => "{place.name}-{part.name}"
    :fitted(place, part, true) => "{place.name}-{part.name}-locked"
  }
}

proof fn chore_reads_back(chore: Chore) {
  claim Chore.from_name(chore.name) == chore and not chore.name.has('.') and not chore.name.has('-')
}

proof fn place_reads_back(place: Place) {
  claim Place.from_name(place.name) == place and not place.name.has('.') and not place.name.has('-')
}

proof fn part_reads_back(part: Part) {
  claim Part.from_name(part.name) == part and not part.name.has('.') and not part.name.has('-')
}

proof fn word_reads_back(word: Word) {
  claim spelling(word) == letters(word)
  claim not letters(word).has('.')
  claim word_from(spelling(word)) == word

  match word {
    :chore(chore) => chore_reads_back(chore)
    :fitted(place, part, _) => {
      place_reads_back(place)
      part_reads_back(part)
    }
  }
}

// The chores, the parts and the locks are those that the words name.
spec fn is_gathered(words: [Word], chores: Set<Chore>, build: Build, locks: [Place]) -> Bool {
  (every chore: Chore { chores.has(chore) == words.has(:chore(chore)) })
    and (every place, part in build {
      words.has(:fitted(place, part, true)) or words.has(:fitted(place, part, false))
    })
    and (every place in locks {
      any word in words { word is :fitted(at, _, true) and at == place }
    })
    and every word in words {
      if word is :fitted(place, _, is_locked) {
        build.has(place) and (not is_locked or locks.has(place))
      }
    }
}

spec fn has_all_of(design: Design, chores: Set<Chore>, build: Build, locks: [Place]) -> Bool {
  robot.works(build, chores)
    and layout.is_same(build, design.robot.build)
    and (every chore: Chore { chores.has(chore) == design.robot.chores.has(chore) })
    and every place: Place { locks.has(place) == design.locks.has(place) }
}

proof fn gathers_the_design(
  words: [Word],
  design: Design,
  chores: Set<Chore>,
  build: Build,
  locks: [Place],
) {
  require describes(words, design), is_gathered(words, chores, build, locks)
  claim has_all_of(design, chores, build, locks)

  prove every place: Place { build.get(place) == design.robot.build.get(place) }
  prove every chore: Chore { chores.has(chore) == design.robot.chores.has(chore) }
  prove every place: Place { locks.has(place) == design.locks.has(place) }

  robot.same_parts_work_alike(design.robot.build, build, design.robot.chores)
}
