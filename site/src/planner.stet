// Picks tools, limbs and wheels whose sockets fit, so that every chore gets done. It leaves the
// base and the number of batteries to support.stet.
import ./chores { Chore }
import ./layout { Build, keeps }
import ./parts { Part, can_do, fits }
import ./places { Place }
import ./robot { host_of, is_done }

// The `fixed` parts have to be where they are, and the `liked` ones stay if they can. The body and
// the base only get smaller if they `may_shrink`.
pub data Wish { chores: Set<Chore>, fixed: Build, liked: Build, may_shrink: Bool }

// Which parts go in the places that no chore needs and no liked part fits.
pub type Filling = matching | lightest

// `stock` is every part, in the order that settles ties, and `chores` are in the order that they're
// covered. While `keeps_workers` is set, a chore that a liked part does can only go to a liked
// part.
type Search {
  wish: read Wish,
  stock: [Part],
  chores: [Chore],
  places: List<Place>,
  keeps_workers: Bool,
}
  claim every place in @places { place.kind != :battery }

// Returns none if no robot with the fixed parts has room for all the chores.
pub fn plan(wish: Wish, stock: [Part], filling: Filling = :matching) -> Build? {
  claim if result is some(draft) { keeps(draft, wish.fixed) }

  // It neither adds a battery nor takes one away.
  claim if result is some(draft) {
    every bay: Place {
      bay.kind != :battery or wish.fixed.has(bay) or draft.get(bay) == wish.liked.get(bay)
    }
  }

  // The chores that liked parts already do come first, so that a new chore doesn't push them aside.
  chores = Chore.all
    .filter(chore => wish.chores.has(chore))
    .sorted_by(chore => not is_done(wish.liked, chore))
  for keeps_workers in [true, false] {
    for body in bodies_to_try(wish, stock) {
      var draft = copy wish.fixed
      draft[Place.body] = body
      if find_clash(draft) is not none { continue }

      search = Search { wish, stock, chores, places: places_on(body), keeps_workers }
      if search.cover(edit draft) {
        search.fill(edit draft, filling)
        return draft
      }
    }
  }

  none
}

// Bodies with as many shoulders can hold the same parts, so one of each size is enough.
fn bodies_to_try(wish: Wish, stock: [Part]) -> List<Part> {
  claim every body in result { not wish.fixed.has(:body) or wish.fixed.get(:body) == body }

  if wish.fixed.get(:body) is some(body) { return [body] }

  liked = wish.liked.get(:body)
  fewest = if wish.may_shrink { 0 } else { liked?.shoulders() else 0 }
  var bodies = List<Part>()
  for part in stock.sorted_by(part => (part.shoulders(), part != liked)) {
    is_new_size = part.shoulders() > (bodies.last()?.shoulders() else 0)
    if is_new_size and part.shoulders() >= fewest { bodies.push(part) }
  }

  bodies
}

fn places_on(body: Part) -> List<Place> {
  Place.all.filter(place => match place.kind {
    :base | :battery | :body => false
    :arm | :tool => place.number <= body.shoulders()
    else => place == place.lead()
  })
}

// The `host` has no socket for the `guest`, or for the arm that the guest needs.
pub data Clash { host: Part, guest: Part, place: Place }

// With the host in `under`, the guest can't be in its place.
pub spec fn rules_out(clash: Clash, under: Place) -> Bool {
  if clash.place.host() == under { return not fits(clash.guest, clash.host, clash.place) }
  under == :body and clash.place.kind == :tool and clash.place.number > clash.host.shoulders()
}

// Looks for two parts of an unfinished build that can't be on one robot.
pub fn find_clash(draft: Build) -> Clash? {
  claim if result is some(clash) {
    draft.get(clash.place) == clash.guest
      and any under: Place { draft.get(under) == clash.host and rules_out(clash, under) }
  }

  for place, guest in draft {
    if host_of(draft, place) is some(host) and not fits(guest, host, place) {
      return Clash { host, guest, place }
    }

    if place.kind == :tool and draft.get(:body) is some(host) and place.number > host.shoulders() {
      return Clash { host, guest, place }
    }
  }

  none
}

// Adds parts until every chore is done, and backs out of a choice that leaves no room for the rest.
fn Search.cover(self, edit draft: Build) -> Bool {
  claim keeps(draft, old draft)
  claim result or layout.is_same(draft, old draft)
  claim every bay: Place {
    bay.kind != :battery or draft.get(bay) == (old draft).get(bay)
  }

  chore = @chores.first_where(waiting => not is_done(draft, waiting)) else return true
  for (place, part) in @choices(draft, chore) {
    invariant layout.is_same(draft, old draft)

    draft[place] = part
    if @cover(edit draft) { return true }
    _ = draft.swap_remove(place)
  }

  false
}

// The ways to get a chore done, with the one that changes the robot least first.
fn Search.choices(self, draft: Build, chore: Chore) -> List<(Place, Part)> {
  claim every choice in result { not draft.has(choice.0) and choice.0.kind != :battery }

  only_liked = @keeps_workers and is_done(@wish.liked, chore)
  workers = @stock.filter(part => can_do(part, chore) and (not only_liked or @is_liked(part)))
  workers
    .flat_map(part => @places_for(draft, part).map(place => (place, part)))
    .sorted_by(((place, part)) => @upheaval(place, part))
}

// Two free hands with the same arm, or with none yet, are as good as each other. Trying just one of
// them keeps the search small.
fn Search.places_for(self, draft: Build, part: Part) -> List<Place> {
  claim every place in result { not draft.has(place) and place.kind != :battery }

  free = @places.filter(place => can_join(draft, place, part))
  var distinct = List<Place>()
  for place in free.sorted_by(place => @upheaval(place, part)) {
    if distinct.all(other => partner(draft, other) != partner(draft, place)) {
      distinct.push(place)
    }
  }

  distinct
}

// Ranks how much it would change the liked robot to put `part` in `place`.
fn Search.upheaval(self, place: Place, part: Part) -> Int {
  if @wish.liked.is_empty() { return 0 }
  ousted = @wish.liked.get(place) else return 1
  if ousted == part { return 0 }
  skills = ousted.chores()
  if skills.is_empty() {
    return if place.kind == :tool { 1 } else { 2 }
  }

  if skills.any(chore => @wish.chores.has(chore)) { 4 } else { 3 }
}

fn Search.is_liked(self, part: Part) -> Bool { @wish.liked.any((_, liked) => liked == part) }

// Puts something in each place that no chore needed, and keeps the liked batteries.
fn Search.fill(self, edit draft: Build, filling: Filling) {
  claim keeps(draft, old draft)
  claim every bay: Place {
    bay.kind != :battery or (old draft).has(bay) or draft.get(bay) == @wish.liked.get(bay)
  }

  for place in @places {
    invariant every bay: Place {
      bay.kind != :battery or draft.get(bay) == (old draft).get(bay)
    }

    if not draft.has(place) { draft[place] = @filler(draft, place, filling) }
  }

  for place, part in @wish.liked {
    invariant every bay: Place {
      bay.kind != :battery
        or (old draft).has(bay)
        or draft.get(bay) == if _rest.has(bay) { none } else { @wish.liked.get(bay) }
    }

    if place.kind == :battery and not draft.has(place) { draft[place] = part }
  }
}

// A matching part is one that's on the robot already, if there is one, so its arms tend to be
// alike.
fn Search.filler(self, draft: Build, place: Place, filling: Filling) -> Part {
  if @wish.liked.get(place) is some(liked) and can_join(draft, place, liked) { return liked }

  plain = @stock.filter(part => can_join(draft, place, part) and part.chores().is_empty())
  best = match filling {
    :matching =>
      plain.min_by(part => not (@is_liked(part) or draft.any((_, other) => other == part)))
    :lightest => plain.min_by(part => part.grams)
  }

  best else panic("there's a plain part for every socket")
}

// The wrist is the only socket that comes in more than one shape, so it's the only one to look at.
fn can_join(draft: Build, place: Place, part: Part) -> Bool {
  if part.kind() != place.kind or draft.has(place) { return false }
  other = partner(draft, place) else return true
  other.wrist() == part.wrist()
}

// A hand's arm, or an arm's tool.
fn partner(draft: Build, place: Place) -> Part? {
  match place.kind {
    :tool => host_of(draft, place)
    :arm => try draft.get(try Place.all.first_where(hand => hand.host() == place))
    else => none
  }
}
