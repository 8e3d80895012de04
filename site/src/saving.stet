// Where My catalog is saved in the browser.
import page { StorageArea }
import ./character
import ./my_catalog { Catalog, Change, Refusal }

pub const key = "my-catalog"

// Unlike `:local`, this area outlasts a browser that's killed.
const area = StorageArea.unsent

pub fn load() -> Catalog { my_catalog.read(Storage.get(area, key) else "") }

// Changes the newest catalog, which another tab may have saved since this one last looked.
pub fn save(change: Change) {
  // What's saved has every robot that was there, but for one that's given up.
  claim before Storage.set_if_unchanged(_, _, was, now) {
    if my_catalog.read(was else "") returns before and my_catalog.read(now) returns after {
      every entry in before.entries {
        after.entries.has(entry) or my_catalog.is_given_up(entry, change, before)
      }
    }
  }

  // A robot is said to be kept only once the browser has saved it, just as it is. A card that's
  // replaced with its own robot stays as it was.
  claim before Storage.set_if_unchanged(_, _, _, now) {
    if my_catalog.read(now) returns after and change is :keep(robot) | :replace(_, robot) {
      if change is :replace(card, _) and my_catalog.holds_twin(card, robot) {
        after.entries.has(card)
      } else if character.write(robot) returns entry {
        after.entries.has(entry)
      }
    }
  }

  claim if succeeds { Storage.set_if_unchanged returned true }

  saved = Storage.get(area, key)
  var catalog = my_catalog.read(saved else "")
  catalog.apply(change)
  if not Storage.set_if_unchanged(area, key, saved, my_catalog.write(catalog)) {
    fail Refusal.unsaved
  }
}
