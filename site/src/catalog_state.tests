import test_tabs { css, open_tab }
import ./page_helpers {
  card_names, drawn, is_painted, is_refused, line_for, news, with_saved, with_three_kept,
}
import ./sample_robots { benny, pip, pip_link }

with test_tabs

test "an empty catalog says how to start one, until a robot is kept" {
  tab = open_tab("/")
  expect tab.has_text(css(".invitation"), "press “Keep this robot”") and card_names(tab) == []
  tab.click("Keep this robot")
  expect tab.count(css(".invitation")) == 0 and card_names(tab) == ["Benny"]
  expect news(tab) == "Benny has joined your catalog!" and tab.is_disabled("Undo")
}

test "kept robots are there after the page is closed, each with its portrait, name and price" {
  with_three_kept().close()
  tab = open_tab("/?robot={pip_link}")
  expect card_names(tab) == ["Benny", "Pip", "Marconi"]
  expect tab.texts(css(".cost")) == ["89 buttons", "76 buttons", "91 buttons"]
  expect drawn(tab, "#card-2") == drawn(tab, ".portrait")
  expect tab.texts(css(".count")) == ["3 of 12 robots"]
}

test "opening a robot is one step, and Undo brings back the name and the paint" {
  tab = with_three_kept()
  saved = tab.stored(:unsent, saving.key)
  tab.click("Paint")
  tab.click("Plum")
  tab.type("Its name", "Ada")
  ada = tab.address()

  for button in ["Open Pip", "Redo"] {
    tab.click(button)
    expect tab.texts(css(".portrait h2")) == ["Pip"] and is_painted(tab, ".portrait", :mint)
    expect tab.is_visible("Change base (locked)") and tab.address() == "/?robot={pip_link}"
    expect tab.value("Its name") == ""

    tab.click("Undo")
    expect tab.texts(css(".portrait h2")) == ["Ada"] and is_painted(tab, ".portrait", :plum)
    expect tab.address() == ada and tab.value("Its name") == "Ada" and tab.is_disabled("Undo")
  }

  expect card_names(tab) == ["Benny", "Pip", "Marconi"] and saved is not none
  expect tab.stored(:unsent, saving.key) == saved
}

test "keeping is refused for a robot that's there already, and for a thirteenth" {
  set_time_limit(120s)
  tab = with_three_kept()
  tab.click("Open Pip")
  tab.click("Keep this robot")
  expect is_refused(tab, "in your catalog already") and card_names(tab).size == 3

  tab.click("Paint")
  tab.click("Tomato")
  tab.click("Keep this robot")
  expect card_names(tab) == ["Benny", "Pip", "Marconi", "Pip"]
  expect is_painted(tab, "#card-2", :mint) and is_painted(tab, "#card-4", :tomato)

  names = List.filled_by(8, i => "Pip {i + 1}")
  for name in names + ["Pip 9"] {
    expect tab.count(css(".refused")) == 0
    tab.type("Its name", name)
    tab.click("Keep this robot")
  }

  expect is_refused(tab, "Your catalog is full")
  tab.reload()
  expect card_names(tab) == ["Benny", "Pip", "Marconi", "Pip"] + names
}

test "a robot that the browser won't save isn't shown as kept" {
  tab = with_three_kept()
  tab.set_storage_full(true)
  tab.click("Regrow")
  tab.click("Keep this robot")
  expect is_refused(tab, "couldn't save") and card_names(tab) == ["Benny", "Pip", "Marconi"]
  tab.reload()
  expect card_names(tab) == ["Benny", "Pip", "Marconi"]
}

test "a kept robot that can't be read or no longer works is pointed out, and isn't lost" {
  whole = line_for(pip())
  broken = each(whole.replace("whisk", "glove"), whole.first_bytes(40), "null", "")
  tab = with_saved([line_for(benny(paint: :plum)), broken, whole])
  expect card_names(tab) == ["Benny", "A mystery robot", "Pip"]
  expect tab.texts(css(".trouble")) == ["This one can't be read, or no longer works."]

  tab.click("Keep this robot")
  expect card_names(tab) == ["Benny", "A mystery robot", "Pip", "Benny"]
  expect tab.stored(:unsent, saving.key) is some(saved) and saved.contains("{broken}\n{whole}")
}

test "the same line twice is shown twice" {
  expect card_names(with_saved([line_for(pip()), line_for(pip())])) == ["Pip", "Pip"]
}

test "a tab that missed another's robot doesn't lose it by keeping its own" {
  tab = open_tab("/")
  tab.store(:unsent, saving.key, line_for(pip()), is_heard: false)
  tab.click("Keep this robot")
  expect card_names(tab) == ["Pip", "Benny"]
}

test "a tab that was asleep catches up when it's shown" {
  tab = open_tab("/")
  tab.hide()
  tab.store(:unsent, saving.key, line_for(pip()), is_heard: false)
  tab.show()
  expect card_names(tab) == ["Pip"]
}
