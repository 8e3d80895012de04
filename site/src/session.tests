import ./helpers { benny, pip }
import ./parts { parts_of }

type Request =
  | tick(Chore)
  | untick(Chore)
  | regrow
  | swap(u8, u8)
  | lock(u8)
  | unlock_all
  | paint(Paint)
  | name(Text)
  | open(Paint, Text)
  | undo
  | redo

fn filled_place(session: Session, pick: u8) -> Place {
  places = session.design.robot.build.keys()
  places[Int(pick) % places.size]
}

fn ask(edit session: Session, request: Request, seed: Int) {
  match request {
    :tick(chore) => session.set_chore(chore, true, seed)
    :untick(chore) => session.set_chore(chore, false, seed)
    :regrow => session.regrow(seed)
    :swap(spot, pick) => {
      place = filled_place(session, spot)
      others = parts_of(place.kind).filter(part => session.design.robot.build.get(place) != part)
      session.swap(place, others[Int(pick) % others.size])
    }
    :lock(spot) => {
      place = filled_place(session, spot)
      session.set_lock(place, not session.design.is_locked(place))
    }
    :unlock_all => session.unlock_all()
    :paint(paint) => session.set_paint(paint)
    :name(name) => session.set_name(name)
    :open(paint, given_name) => session.open(Character { ..pip(), paint, given_name })
    :undo => session.undo()
    :redo => session.redo()
  }
}

// A step that opened a kept robot holds the paint and the name from its other side.
data Step { design: Design, other_finish: (Paint, Text)? = none }

fn cross(edit step: Step, edit finish: (Paint, Text)) {
  if edit step.other_finish is some(other) { finish = replace(edit other, copy finish) }
}

// The claims go back one step, and this goes back any number.
test "undo and redo agree with a plain list of the robots so far" (requests: List<Request>) {
  var session = Session(benny(), News { text: "Hello." })
  var steps: List<Step> = [Step { design: benny().design }], at = 0
  var finish: (Paint, Text) = (:mint, "")
  for seed, request in requests {
    ask(edit session, request, seed)
    match request {
      :undo => if at > 0 {
        cross(edit steps[at], edit finish)
        at -= 1
      }
      :redo => if at < steps.size - 1 {
        at += 1
        cross(edit steps[at], edit finish)
      }
      :paint(paint) => finish.0 = paint
      :name(name) => finish.1 = name
      :open(paint, name) => {
        at += 1
        steps.truncate(at)
        steps.push(Step { design: pip().design, other_finish: replace(edit finish, (paint, name)) })
      }
      else => if not session.news.is_refusal and not session.news.text.starts_with("It grew back") {
        at += 1
        steps.truncate(at)
        steps.push(Step { design: session.design })
      }
    }

    expect session.design == steps[at].design and (session.paint, session.given_name) == finish
    expect session.can_undo() == (at > 0) and session.can_redo() == (at < steps.size - 1)
  }
}

test "only the step that opened a robot brings back a name and a paint" {
  var session = Session(benny(paint: :plum, given_name: "Ada"), News { text: "Hello." })
  session.open(pip())
  session.swap(:hat, :bowler)
  session.set_paint(:tomato)
  repainted = Character { ..pip(), paint: :tomato }

  session.undo()
  expect session.character() == repainted
  session.undo()
  expect session.character() == benny(paint: :plum, given_name: "Ada")
  session.redo()
  expect session.character() == repainted
}
