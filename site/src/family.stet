// The kept robots together. Their portrait and their parts list both go by each member's `pieces`.
import ./character { Character, Entry }
import ./chores { Chore }
import ./geometry { Bounds, Point }
import ./layout { Piece }
import ./parts { Part }
import ./parts_list { Line }

pub type Member { pub readonly character: Character, pub readonly pieces: List<Piece> }
  claim layout.is_layout_of(@pieces, @character.design.robot.build)

// A piece's ink may stray this far from its box, though only its outline goes below the floor.
const elbow_room = 20
const outline_width = 2

pub fn member(take character: Character) -> Member {
  Member { pieces: layout.lay_out(character.design.robot.build), character }
}

// An entry that can't be read is left out.
pub fn gather(entries: [Entry]) -> List<Member> {
  claim result.map(member => member.character) == entries.filter_map(character.read)

  entries.filter_map(character.read).map(member)
}

// The lines are in the order of parts.stet, so that the parts of one sort are together.
pub fn list_parts(members: [Member]) -> List<Line> {
  // Every piece of every member is on just one line, and each line counts its pieces exactly.
  claim every member in members {
    every piece in member.pieces { result.count(line => line.part == piece.part) == 1 }
  }

  claim every line in result {
    1
      <= line.quantity
      == members.sum(member => member.pieces.count(piece => piece.part == line.part))
  }

  pieces = members.flat_map(member => copy member.pieces)
  prove every part: Part {
    pieces.count(piece => piece.part == part)
      == members.sum(member => member.pieces.count(piece => piece.part == part))
  }

  spec unsorted = pieces
  sorted = pieces.sorted_by(piece => Int(piece.part))
  prove every part: Part {
    sorted.count(piece => piece.part == part) == unsorted.count(piece => piece.part == part)
  } by {
    permutation_filter(sorted, unsorted, piece => piece.part == part)
  }

  prove every member in members {
    every piece in member.pieces { unsorted.has(piece) }
  }

  prove every piece in unsorted { sorted.has(piece) }
  parts_list.list_parts(sorted)
}

pub fn chores_left(members: [Member]) -> List<Chore> {
  claim every chore: Chore {
    result.has(chore)
      == every member in members { not member.character.design.robot.chores.has(chore) }
  }

  Chore.all.filter(
    chore => not members.any(member => member.character.design.robot.chores.has(chore))
  )
}

// How far the member's origin is above the floor.
pub fn Member.stilts(self) -> Int { layout.extent(@pieces).bottom }

// Every member gets a stall of this one size, and so they share a scale. It's measured from the
// middle of its floor.
pub fn stall(members: [Member]) -> Bounds {
  boxes =
    members.map(member => layout.extent(member.pieces).moved(Point { x: 0, y: -member.stilts() }))
  Bounds {
    ..geometry.enclose(boxes + boxes.map(box => box.mirrored())).widened(elbow_room),
    bottom: outline_width,
  }
}

// How many stand in each row, if the rows are as even as they can be with no more than `most`.
pub fn row_size(count: Int, most: Int) -> Int {
  require count >= 1, most >= 1

  count.ceil_div(count.ceil_div(most))
}
