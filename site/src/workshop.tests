import random
import test_tabs { BrowserTab, css, open_tab }
import ./page_helpers { choice, drawn, listed, news }

with test_tabs

// All that the page shows of a robot, its chores and its locks.
data Sight {
  address: Text,
  parts: List<Part>,
  places: List<Text>,
  blurb: List<Text>,
  padlocks: Int,
}

fn look(tab: BrowserTab) -> Sight {
  Sight {
    address: tab.address(),
    parts: drawn(tab, ".portrait"),
    places: tab.texts(css(".place-buttons button:has(svg)")),
    blurb: tab.texts(css(".blurb")),
    padlocks: tab.count(css(".exploded .padlock")),
  }
}

// Each is a step to undo, and between them they use every handler that changes the robot.
const steps: List<List<Text>> = [
  ["Play music"],
  ["Change wheels", "Lock this part"],
  ["Change left hand", "Lock this part"],
  ["Regrow"],
  ["Change head", choice(:cat_head)],
  ["Lock this part"],
  ["Chores", "Water the plants"],
  ["Change wheels (locked)", "Lock this part"],
  ["Unlock all"],
]

fn take_steps(tab: BrowserTab, count: Int) -> List<Sight> {
  var sights: List<Sight> = [look(tab)]
  for clicks in steps[..count] {
    for target in clicks { tab.click(target) }
    expect not sights.has(look(tab))
    sights.push(look(tab))
  }

  sights
}

test "undo, redo and a link bring back each robot with its chores and its locks" {
  set_time_limit(120s)
  tab = open_tab("/")
  sights = take_steps(tab, steps.size)
  expect sights[6].places == ["wheels", "left hand", "head"] and sights[9].padlocks == 0

  for sight in reverse sights[..steps.size] {
    tab.click("Undo")
    expect look(tab) == sight
  }

  expect tab.is_disabled("Undo")
  for sight in sights[1..] {
    tab.click("Redo")
    expect look(tab) == sight
  }

  expect tab.is_disabled("Redo")
  for sight in sights {
    tab.visit(sight.address)
    expect look(tab) == sight
  }
}

test "a refusal leaves the robot, its locks, the assembly step, Undo and Redo as they were" {
  set_time_limit(120s)
  tab = open_tab("/")
  sights = take_steps(tab, 4)
  tab.click("Undo")
  tab.type("Assembly step", "3")
  refused: List<List<Text>> = [
    ["Chores", "Climb the stairs"],
    ["Change wheels (locked)", choice(:boot)],
    ["Change left arm", choice(:twig_arm)],
    ["Change base", choice(:saucer)],
  ]

  for clicks in refused {
    said = news(tab)
    for target in clicks { tab.click(target) }
    expect tab.count(css(".refused")) == 1 and news(tab) != said
    expect look(tab) == sights[3] and tab.value("Assembly step") == "3"
  }

  tab.click("Redo")
  expect look(tab) == sights[4]
  for _ in 0..2 { tab.click("Undo") }
  expect look(tab) == sights[2]
}

type Move = add_fragment | back | forward | regrow | undo

test "the address holds the robot on the page, after any moves through the history" {
  set_time_limit(120s)
  tab = open_tab("/")
  var rng = random.new(each(0..3)), at = 0, last = 0
  for count in 0..20 {
    match Move.all[rng.below(Move.all.size)] {
      :add_fragment => {
        tab.visit("{tab.address().cut('#').0}#{count}")
        at += 1
        last = at
      }
      :back if at > 0 => {
        tab.back()
        at -= 1
      }
      :forward if at < last => {
        tab.forward()
        at += 1
      }
      :undo if tab.is_enabled("Undo") => tab.click("Undo")
      else => tab.click("Regrow")
    }

    friend = open_tab(tab.address(), browser: "friend")
    expect listed(friend) == listed(tab)
    friend.close()
  }
}
