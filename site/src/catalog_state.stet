// My catalog as this tab shows it, and the things that a customer can do to it.
import storage
import ./catalog_news
import ./family
import ./my_catalog { Change }
import ./saving
import ./session { News }
import ./taps
import ./workshop

// This only ever holds what the browser has saved.
pub var catalog = saving.load()

pub live members = family.gather(@catalog.entries)
pub live lines = family.list_parts(@members)

live other_tabs = storage.watch(saving.key, on.outside_change: refresh())

// A tab that's asleep doesn't hear the others.
task catch_up {
  loop {
    await Window.wait_for(["visibilitychange", "pageshow"])
    refresh()
  }
}

fn refresh() { @catalog = saving.load() }

// The page calls this for every press, after the handler of whatever was pressed.
pub fn note_press(press: PointerEvent) {
  if @catalog.taken is not none { taps.note(press) }
}

// Says what has happened, and returns false if the change was refused.
pub fn change(wanted: Change, press: PointerEvent) -> ignorable Bool {
  // Any other change would end the offer to put that robot back.
  if @catalog.taken is some(taken) and wanted is not :put_back(_) and taps.is_repeat(press) {
    workshop.announce(News { text: catalog_news.describe_double_tap(taken) })
    return false
  }

  news = attempt(wanted)
  refresh()
  workshop.announce(news)
  not news.is_refusal
}

fn attempt(wanted: Change) -> News {
  saving.save(wanted) catch refusal {
    return News { text: catalog_news.explain(refusal), is_refusal: true }
  }

  News { text: catalog_news.describe(wanted) }
}
