import ./parts { parts_of }
import ./showroom

type Request =
  | tick(Chore)
  | untick(Chore)
  | regrow
  | swap(u8, u8)
  | lock(u8)
  | unlock_all
  | undo
  | redo

fn filled_place(session: Session, pick: u8) -> Place {
  places = session.design.robot.build.keys()
  places[Int(pick) % places.size]
}

fn ask(edit session: Session, request: Request, seed: Int) {
  match request {
    :tick(chore) => session.set_chore(chore, true, seed)
    :untick(chore) => session.set_chore(chore, false, seed)
    :regrow => session.regrow(seed)
    :swap(spot, pick) => {
      place = filled_place(session, spot)
      others = parts_of(place.kind).filter(part => session.design.robot.build.get(place) != part)
      session.swap(place, others[Int(pick) % others.size])
    }
    :lock(spot) => {
      place = filled_place(session, spot)
      session.set_lock(place, not session.design.is_locked(place))
    }
    :unlock_all => session.unlock_all()
    :undo => session.undo()
    :redo => session.redo()
  }
}

// The claims go back one step, and this goes back any number.
test "undo and redo agree with a plain list of the robots so far" (requests: List<Request>) {
  var session = Session(showroom.first_design(), News { text: "Hello." })
  var versions: List<Design> = [showroom.first_design()], at = 0
  for seed, request in requests {
    ask(edit session, request, seed)
    if request == :undo {
      at = max(at - 1, 0)
    } else if request == :redo {
      at = min(at + 1, versions.size - 1)
    } else if not session.news.is_refusal and not session.news.text.starts_with("It grew back") {
      at += 1
      versions.truncate(at)
      versions.push(session.design)
    }

    expect session.design == versions[at]
    expect session.can_undo() == (at > 0) and session.can_redo() == (at < versions.size - 1)
  }
}
