// A robot as a line of text for the page's address, such as
// "mint.plants.base-wagon.hat-bow-locked". It uses names and not numbers, so that old links still
// work when the catalog gains a part.
import ./art/paint { Paint }
import ./chores { Chore }
import ./design { Design }
import ./layout { Build }
import ./parts { Part }
import ./places { Place }
import ./robot { Robot }

pub data Order { design: Design, paint: Paint }

pub fn write(order: Order) -> Text {
  robot = order.design.robot
  chores = Chore.all.filter(chore => robot.chores.has(chore)).map(chore => "{chore.name}")
  parts = Place.all.filter_map(place => {
    lock = if order.design.locks.has(place) { "-locked" } else { "" }
    "{place.name}-{(try robot.build.get(place)).name}{lock}"
  })

  "{order.paint.name}.{(chores + parts).join(".")}"
}

// Anyone can edit a link, so this returns none unless it holds a robot that keeps every rule.
pub fn read(text: Str) -> Order? {
  (paint, some(rest)) = text.cut('.') else return none
  var chores = Set<Chore>(), build = Build(), locks = List<Place>()
  for word in rest.split('.') {
    (first, some(fitted)) = word.cut('-') else {
      chores.add(try Chore.from_name(word))
      continue
    }

    place = try Place.from_name(first)
    (part, lock) = fitted.cut('-')
    build[place] = try Part.from_name(part)
    if lock == "locked" { locks.push(place) }
  }

  var design = Design(Robot(build, chores) catch _ { return none })
  for place in locks { design.set_lock(place, true) }
  Order { design, paint: try Paint.from_name(paint) }
}
