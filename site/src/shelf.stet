// My catalog as this tab shows it, and the things that a customer can do to it.
import storage
import ./catalog_news
import ./family
import ./my_catalog { Change }
import ./saving
import ./session { News }

import ./workshop

// This only ever holds what the browser has saved.
pub var catalog = saving.load()

pub live members = family.gather(@catalog.entries)
pub live lines = family.list_parts(@members)

live other_tabs = storage.watch(saving.key, on.outside_change: refresh())

// A tab that's asleep doesn't hear the others.
task catch_up {
  loop {
    await Window.wait_for(["visibilitychange", "pageshow"])
    refresh()
  }
}

fn refresh() { @catalog = saving.load() }

// Says what has happened, and returns false if the change was refused.
pub fn change(wanted: Change) -> ignorable Bool {
  news = attempt(wanted)
  refresh()
  workshop.announce(news)
  not news.is_refusal
}

fn attempt(wanted: Change) -> News {
  saving.save(wanted) catch refusal {
    return News { text: catalog_news.explain(refusal), is_refusal: true }
  }

  News { text: catalog_news.describe(wanted) }
}
