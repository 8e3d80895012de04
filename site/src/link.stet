// A robot as a line of text for the page's address, such as
// "mint.plants.base-wagon.hat-bow-locked". It uses names and not numbers, so that old links still
// work when parts.stet gains a part.
import ./art/paint { Paint }
import ./chores { Chore }
import ./design { Design }
import ./layout { Build }
import ./parts { Part }
import ./places { Place }
import ./robot { Robot }

part proofs/link

// All that a link's text holds. A name goes beside it, in the address or in My catalog.
pub data PaintedDesign { design: Design, paint: Paint }

// A link is its paint and then these, with a dot before each.
type Word = chore(Chore) | fitted(place: Place, part: Part, is_locked: Bool)

pub fn write(painted: PaintedDesign) -> Text {
  claim any words: List<Word> {
    describes(words, painted.design) and spells(result, painted.paint, words)
  }

  words = words_for(painted.design)
  var text: Text = painted.paint.name
  for done, word in words {
    invariant spells(text, painted.paint, words[..done])

    spelled = spelling(word)
    text.add(".{spelled}")
    proof word_reads_back(word)
  }

  text
}

// Anyone can edit a link, so this returns none unless it holds a robot that keeps every rule.
pub fn read(text: Str) -> PaintedDesign? {
  claim every painted: PaintedDesign {
    every meant: List<Word> {
      if describes(meant, painted.design) and spells(text, painted.paint, meant) {
        result is some(found)
          and found.paint == painted.paint
          and is_same_design(found.design, painted.design)
      }
    }
  }

  spellings = text.split('.').list()
  var words = List<Word>()
  for at in 1..spellings.size {
    invariant words.size == at - 1
      and every i, word in words { word_from(spellings[i + 1]) == word }

    prove every paint: Paint {
      every meant: List<Word> {
        if spells(text, paint, meant) { word_from(spellings[at]) is not none }
      }
    } by {
      word_reads_back(meant[at - 1])
    }

    words.push(try word_from(spellings[at]))
  }

  prove every paint: Paint {
    every meant: List<Word> {
      if spells(text, paint, meant) { identical(words, meant) }
    }
  } by {
    prove every i, word in meant { words[i] == word } by { word_reads_back(word) }
  }

  PaintedDesign { design: try design_from(words), paint: try Paint.from_name(spellings[0]) }
}

fn words_for(design: Design) -> List<Word> {
  claim describes(result, design)

  var words = List<Word>()
  for done, chore in Chore.all {
    invariant every word in words { is_true_of(word, design) }
    invariant every earlier in design.robot.chores {
      Int(earlier) >= done or words.has(:chore(earlier))
    }

    if design.robot.chores.has(chore) { words.push(:chore(chore)) }
  }

  for done, place in Place.all {
    invariant every word in words { is_true_of(word, design) }
    invariant every chore in design.robot.chores { words.has(:chore(chore)) }
    invariant every earlier, part in design.robot.build {
      Int(earlier) >= done or words.has(:fitted(earlier, part, design.locks.has(earlier)))
    }

    if design.robot.build.get(place) is some(part) {
      words.push(:fitted(place, part, design.locks.has(place)))
    }
  }

  words
}

fn design_from(words: [Word]) -> Design? {
  claim every meant: Design {
    if describes(words, meant) { result is some(found) and is_same_design(found, meant) }
  }

  var chores = Set<Chore>(), build = Build(), locks = List<Place>()
  for done, word in words {
    invariant is_gathered(words[..done], chores, build, locks)

    match word {
      :chore(chore) => chores.add(chore)
      :fitted(place, part, is_locked) => {
        build[place] = part
        if is_locked { locks.push(place) }
      }
    }
  }

  prove every meant: Design {
    if describes(words, meant) { has_all_of(meant, chores, build, locks) }
  } by {
    gathers_the_design(words, meant, chores, build, locks)
  }

  var design = Design(Robot(build, chores) catch _ { return none })
  spec found = design.robot
  for done, place in locks {
    invariant if every wanted in locks { wanted == wanted.lead() and found.build.has(wanted) } {
      every other: Place { design.locks.has(other) == locks[..done].has(other) }
    }

    design.set_lock(place, true)
  }

  prove every meant: Design {
    if describes(words, meant) { is_same_design(design, meant) }
  } by {
    prove every place: Place { locks.has(place) == meant.locks.has(place) }
    prove layout.is_same(found.build, meant.robot.build)
    prove every wanted in locks { meant.locks.has(wanted) }
    prove every wanted in locks { wanted == wanted.lead() and found.build.has(wanted) }
    prove every place: Place { design.locks.has(place) == locks.has(place) }
  }

  design
}

fn spelling(word: Word) -> Text {
  match word {
    :chore(chore) => chore.name
    :fitted(place, part, false) => "{place.name}-{part.name}"
    :fitted(place, part, true) => "{place.name}-{part.name}-locked"
  }
}

fn word_from(text: Str) -> Word? {
  (first, some(fitted)) = text.cut('-') else return Word.chore(try Chore.from_name(text))
  (part, lock) = fitted.cut('-')
  Word.fitted(try Place.from_name(first), try Part.from_name(part), lock == "locked")
}
