import test_tabs { BrowserTab, css, open_tab, wait }
import ../character { Character }
import ../helpers { linked }
import ../page_helpers {
  card_names, drawn, is_painted, is_refused, line_for, news, swap_in, with_saved, with_three_kept,
}
import ../sample_robots { benny, mittens_link, pip, pip_link }
import ../saving

with test_tabs

fn has_offer(tab: BrowserTab) -> Bool { tab.count(css("#put-back")) == 1 }

test "a card changes only when it's replaced, and can be put back" {
  tab = with_three_kept()
  tab.click("Open Pip")
  tab.click("Change hat")
  swap_in(tab, :bowler)
  expect drawn(tab, "#card-2").has(:bow) and tab.texts(css(".cost"))[1] == "76 buttons"

  tab.click("Replace Pip")
  expect drawn(tab, "#card-2").has(:bowler)
  expect news(tab) == "You replaced Pip with the robot on the page."
  expect tab.texts(css(".cost")) == ["89 buttons", "77 buttons", "91 buttons"]

  tab.click("Undo")
  expect drawn(tab, ".portrait").has(:bow) and drawn(tab, "#card-2").has(:bowler)
  tab.click("Put it back")
  expect drawn(tab, "#card-2").has(:bow) and not has_offer(tab)
  expect card_names(tab) == ["Benny", "Pip", "Marconi"]
}

test "replacing is refused if it would make two the same" {
  tab = with_three_kept()
  tab.click("Open Pip")
  tab.click("Replace Benny")
  expect is_refused(tab, "in your catalog already")
  tab.click("Replace Pip")
  expect news(tab) == "That card has this very robot already." and not has_offer(tab)
  expect card_names(tab) == ["Benny", "Pip", "Marconi"]
}

test "a robot that's removed is put back in its position" {
  tab = with_three_kept()
  tab.click("Move Marconi earlier")
  tab.click("Remove Benny")
  expect card_names(tab) == ["Marconi", "Pip"]
  tab.click("Put it back")
  expect card_names(tab) == ["Benny", "Marconi", "Pip"]
}

test "the offer to put it back outlasts a reload and a refusal, and ends at the next change" {
  tab = with_three_kept()
  tab.click("Remove Marconi")
  tab.reload()
  tab.click("Keep this robot")
  expect is_refused(tab, "already") and tab.is_visible("You removed Marconi.") and has_offer(tab)
  tab.click("Move Benny later")
  expect card_names(tab) == ["Pip", "Benny"] and not has_offer(tab)
}

test "the last robot can be put back in an empty catalog" {
  tab = with_saved([line_for(pip())])
  tab.click("Remove Pip")
  expect tab.is_visible(css(".invitation"))
  tab.click("Put it back")
  expect card_names(tab) == ["Pip"]
}

test "two tabs take turns, and show the same catalog" {
  (one, other) = (with_three_kept(), open_tab("/"))
  one.click("Remove Pip")
  other.click("Paint")
  other.click("Plum")
  other.click("Keep this robot")
  for tab in [one, other] {
    expect card_names(tab) == ["Benny", "Marconi", "Benny"] and not has_offer(tab)
    expect is_painted(tab, "#card-1", :mint) and is_painted(tab, "#card-3", :plum)
  }
}

test "a tab that's out of date changes the robot that it means, or nothing" {
  (first, second) = (line_for(benny()), line_for(pip()))
  tab = with_saved([first, second])
  tab.store(:unsent, saving.key, "{second}\n{first}", is_heard: false)
  tab.click("Remove Benny")
  expect card_names(tab) == ["Pip"]

  // Pip's buttons are where Benny's were, so a press at once would be a double tap.
  wait(3s)
  tab.store(:unsent, saving.key, line_for(benny(given_name: "Ada")), is_heard: false)
  tab.click(each("Remove Pip", "Replace Pip", "Move Pip later", "Put it back"))
  expect is_refused(tab, "another tab") and card_names(tab) == ["Ada"]
}

test "a change that the browser won't save changes no card" {
  tab = with_three_kept()
  tab.click("Regrow")
  tab.set_storage_full(true)
  tab.click("Replace Pip")
  expect is_refused(tab, "couldn't save") and not has_offer(tab)
  expect card_names(tab) == ["Benny", "Pip", "Marconi"]
}

test "a robot that can't be read can be moved, removed and put back" {
  tab = with_saved(["+what?", line_for(pip())])
  tab.click("Move the mystery robot later")
  tab.click("Remove the mystery robot")
  expect card_names(tab) == ["Pip"]
  tab.click("Put it back")
  expect tab.stored(:unsent, saving.key) == "{line_for(pip())}\n+what?"
}

test "the keyboard's focus follows a robot as it's moved, removed, put back and opened" {
  tab = with_three_kept()
  tab.focus("Move Benny later")
  for _ in 0..3 { tab.press("enter") }
  expect card_names(tab) == ["Pip", "Marconi", "Benny"] and is_refused(tab, "last already")

  tab.click("Regrow")
  tab.press_in(each("Remove Marconi", "Replace Marconi"), "enter")
  expect tab.is_focused("Put it back")
  tab.press("enter")
  expect card_names(tab) == ["Pip", "Marconi", "Benny"]
  for key in ["tab", "enter"] { tab.press(key) }
  expect news(tab).starts_with("Here's a copy of Marconi") and tab.is_focused(css("#portrait"))
}

test "a double click on Remove takes one robot, though the next moves under the pointer" {
  tab = with_three_kept()
  tab.set_reduced_motion(true)
  tab.click("Remove Benny")
  tab.double_click("Remove Pip")
  expect card_names(tab) == ["Marconi"] and tab.is_visible("You removed Pip.")
}

test "replacing Pip with a Pip who's named Pip changes nothing, so Ann can still be put back" {
  tab = with_saved([
    line_for(pip()),
    line_for(Character { design: linked(mittens_link), paint: :tomato, given_name: "Ann" }),
  ])
  tab.click("Remove Ann")
  tab.visit("/?name={each("Pip", "+Pip+")}&robot={pip_link}")
  tab.click("Replace Pip")
  expect news(tab) == "That card has this very robot already."
  tab.click("Put it back")
  expect card_names(tab) == ["Pip", "Ann"]
}

test "moving, removing and putting back each say what they did" {
  tab = open_tab("/")
  for name in ["Ann", "Bob", "Cat"] {
    tab.visit("/?name={name}&robot={pip_link}")
    tab.click("Keep this robot")
  }

  for (button, said) in [
    ("Move Ann earlier", "That robot is first already."),
    ("Move Cat earlier", "You moved Cat one place earlier."),
    ("Remove Bob", "You removed Bob from your catalog."),
    ("Put it back", "You put Bob back in your catalog."),
  ] {
    tab.press_in(button, "enter")
    expect news(tab) == said and is_refused(tab, said) == (button == "Move Ann earlier")
  }

  expect card_names(tab) == ["Ann", "Cat", "Bob"]
}
