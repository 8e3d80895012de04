import random
import ./helpers { linked }
import ./layout { Build }
import ./parts { parts_of }
import ./places { places_of }
import ./random_robots { fiddled }
import ./sample_robots { benny, mittens_link, pip, teeterer_link }

type Request =
  | tick(Chore)
  | untick(Chore)
  | regrow
  | swap(u8, u8)
  | press_fitted(u8)
  | move(u8, u8)
  | lock(u8)
  | unlock_all
  | paint(Paint)
  | name(Text)
  | open(Paint, Text)
  | undo
  | redo

fn filled_place(session: Session, pick: u8) -> Place {
  places = session.design.robot.build.keys()
  places[Int(pick) % places.size]
}

fn ask(edit session: Session, request: Request, seed: Int) {
  match request {
    :tick(chore) => session.set_chore(chore, true, seed)
    :untick(chore) => session.set_chore(chore, false, seed)
    :regrow => session.regrow(seed)
    :swap(spot, pick) => {
      place = filled_place(session, spot)
      others = parts_of(place.kind).filter(part => session.design.robot.build.get(place) != part)
      session.swap(place, others[Int(pick) % others.size])
    }
    :press_fitted(spot) => {
      place = filled_place(session, spot)
      session.swap(place, copy session.design.robot.build[place])
    }
    :move(spot, pick) => {
      hands = session.design.robot.build.keys().filter(place => place.kind == :tool)
      from = hands[Int(spot) % hands.size]
      others = hands.filter(hand => hand != from)
      _ = session.move_tool(from, others[Int(pick) % others.size])
    }
    :lock(spot) => {
      place = filled_place(session, spot)
      session.set_lock(place, not session.design.is_locked(place))
    }
    :unlock_all => session.unlock_all()
    :paint(paint) => session.set_paint(paint)
    :name(name) => session.set_name(name)
    :open(paint, given_name) => session.open(Character { ..pip(), paint, given_name })
    :undo => session.undo()
    :redo => session.redo()
  }
}

// A step that opened a kept robot holds the paint and the name from its other side.
data Step { design: Design, other_look: (Paint, Text)? = none }

fn cross(edit step: Step, edit look: (Paint, Text)) {
  if edit step.other_look is some(other) { look = replace(edit other, copy look) }
}

fn is_a_step(news: News) -> Bool {
  not (news.is_refusal
    or news.text.starts_with("It grew back")
    or news.text.starts_with("Both hands"))
}

// The claims go back one step, and this goes back any number.
test "undo and redo agree with a plain list of the robots so far" (requests: List<Request>) {
  var session = Session(benny(), News { text: "Hello." })
  var steps: List<Step> = [Step { design: benny().design }], at = 0
  var look: (Paint, Text) = (:mint, "")
  for seed, request in requests {
    ask(edit session, request, seed)
    match request {
      :undo => if at > 0 {
        cross(edit steps[at], edit look)
        at -= 1
      }
      :redo => if at < steps.size - 1 {
        at += 1
        cross(edit steps[at], edit look)
      }
      :paint(paint) => look.0 = paint
      :name(name) => look.1 = name
      :press_fitted(_) => {}
      :open(paint, name) => {
        at += 1
        steps.truncate(at)
        steps.push(Step { design: pip().design, other_look: replace(edit look, (paint, name)) })
      }
      else => if is_a_step(session.news) {
        at += 1
        steps.truncate(at)
        steps.push(Step { design: session.design })
      }
    }

    expect session.design == steps[at].design and (session.paint, session.given_name) == look
    expect session.can_undo() == (at > 0) and session.can_redo() == (at < steps.size - 1)
  }
}

// The paint and the name have no news, and Undo and Redo can't be pressed with no step to take.
test "whatever is pressed gets its own news, and an old refusal doesn't stay" (
  requests: List<Request>,
) {
  var session = Session(benny(), News { text: "Hello." })
  refusal = News { text: "That can't be done.", is_refusal: true }
  for seed, request in requests {
    has_news = match request {
      :paint(_) | :name(_) => false
      :undo => session.can_undo()
      :redo => session.can_redo()
      else => true
    }

    session.announce(refusal)
    ask(edit session, request, seed)
    expect not has_news or session.news.text != refusal.text
  }
}

test "only the step that opened a robot brings back a name and a paint" {
  var session = Session(benny(paint: :plum, given_name: "Ada"), News { text: "Hello." })
  session.open(pip())
  session.swap(:hat, :bowler)
  session.set_paint(:tomato)
  repainted = Character { ..pip(), paint: :tomato }

  session.undo()
  expect session.character() == repainted
  session.undo()
  expect session.character() == benny(paint: :plum, given_name: "Ada")
  session.redo()
  expect session.character() == repainted
}

// What's said of moving the tool from the left hand to the right, once the `locks` are set.
fn news_of_move(design: Design, locks: [Place] = []) -> News {
  var session = Session(Character { ..pip(), design }, News { text: "Hello." })
  for place in locks { session.set_lock(place, true) }
  has_moved = session.move_tool(:hand_1, :hand_2)
  expect has_moved == not session.news.is_refusal
  session.news
}

test "a move's news says where both tools are, and what else has changed" {
  expect news_of_move(pip().design).text
    == "The Whizzy whisk is in the right hand now, and the Dish brush is in the left hand."
  expect news_of_move(benny().design).text
    == "The Watering can is in the right hand now, and the Waving glove is in the left hand. Their pegs are different shapes, so their arms traded places too."
  expect news_of_move(linked(teeterer_link)).text
    == "The Ball flinger is in the right hand now, and the Feather duster is in the left hand. It stands on a bigger base now."
}

test "a move that's refused says why, and what to try" {
  expect news_of_move(pip().design, locks: [:hand_2]).text
    == "The Whizzy whisk can't move to the right hand. The Dish brush is locked. Unlock it first."
  expect news_of_move(benny().design, locks: [:arm_2]).text
    == "The Watering can can't move to the right hand unless the arms trade places too. The Noodle arm is locked. Unlock it first."
  expect news_of_move(linked(teeterer_link), locks: [:base]).text
    == "The Ball flinger can't move to the right hand. It would tip over on the locked Saucer base. Unlock the base."
}

test "a move between two tools of a kind adds nothing to Undo, and takes nothing from Redo" {
  var session =
    Session(Character { ..pip(), design: linked(mittens_link) }, News { text: "Hello." })
  session.swap(:hat, :bowler)
  session.undo()
  expect not session.move_tool(:hand_2, :hand_3)
  expect session.design == linked(mittens_link) and not session.can_undo() and session.can_redo()
}

// The tools that have left one hand and are in another that didn't have them, and where they are.
fn arrivals(before: Build, after: Build) -> Set<(Part, Place)> {
  var found = Set<(Part, Place)>()
  for from in places_of(:tool) {
    for to in places_of(:tool) {
      tool = before.get(from) else continue
      if after.get(from) != tool and after.get(to) == tool and before.get(to) != tool {
        found.add((tool, to))
      }
    }
  }

  found
}

fn whereabouts_in(text: Str) -> Set<(Part, Place)> {
  Set.of(
    parts_of(:tool)
      .flat_map(tool => places_of(:tool).map(hand => (tool, hand)))
      .filter(((tool, hand)) => text.contains("{tool.label} is in the {hand.label}"))
  )
}

test "the news names the hand of each tool that has changed hands, and of no other" (seed: u32) {
  set_time_limit(120s)
  var rng = random.new(seed)
  var requests = Chore.all.flat_map(chore => [Request.tick(chore), :untick(chore)])
  requests += List.filled_by(40, _ => Request.swap(u8(rng.below(256)), u8(rng.below(256))))
  design = fiddled(seed)
  for request in requests {
    var session = Session(Character { ..pip(), design }, News { text: "Hello." })
    ask(edit session, request, seed)
    expect whereabouts_in(session.news.text)
      == arrivals(design.robot.build, session.design.robot.build)
  }
}
