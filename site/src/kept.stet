// The one ride that's kept in the browser.
import page
import storage
import ./bookmark { Bookmark, Kept }

// The other areas can lose a minute of play if the browser is killed, as it often is on a phone.
const area = page.StorageArea.unsent
const key = "ride"

// What the browser held when this tab last looked.
var seen = Storage.get(area, key)

live found: Kept? = if @seen is some(text) { bookmark.read(text) } else { none }
pub live waiting: Bookmark? = @found?.bookmark
pub live is_damaged = @seen is not none and @found is none

live other_tabs = storage.watch(key, on.outside_change: look())

fn look() { @seen = Storage.get(area, key) }

// This looks again, since a tab that was frozen may not have heard of a change.
pub fn waiting_now() -> Bookmark? {
  look()
  @waiting
}

// `place` is none once the ride has ended.
pub fn keep(place: Bookmark?) {
  _ = Storage.set(area, key, bookmark.write(Kept { sitting: 0, bookmark: place }))
  look()
}
