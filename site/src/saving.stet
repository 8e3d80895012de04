// Where My catalog is saved in the browser.
import page { StorageArea }
import ./my_catalog { Catalog, Change, Refusal }

pub const key = "my-catalog"

// Unlike `:local`, this area outlasts a browser that's killed.
const area = StorageArea.unsent

pub fn load() -> Catalog { my_catalog.read(Storage.get(area, key) else "") }

// Changes the newest catalog, which another tab may have saved since this one last looked.
pub fn save(change: Change) {
  saved = Storage.get(area, key)
  var catalog = my_catalog.read(saved else "")
  catalog.apply(change)
  if not Storage.set_if_unchanged(area, key, saved, my_catalog.write(catalog)) {
    fail Refusal.unsaved
  }
}
