// The one ride that's kept in the browser. It belongs to the last tab that started it or carried
// it on.
import page
import storage
import ./bookmark { Bookmark, Sitting }
import ./sight

// The other areas can lose a minute of play if the browser is killed, as it often is on a phone.
const area = page.StorageArea.unsent
const key = "ride"

// This is as of the last `look`.
var stored_text = Storage.get(area, key)

// What was stored just after this tab last took up a ride or kept it.
var own_text: Text? = none
var own_sitting_number: Size = 0

live stored_sitting: Sitting? = if @stored_text is some(text) { bookmark.read(text) } else { none }
pub live waiting: Bookmark? = @stored_sitting?.bookmark
pub live is_damaged = @stored_text is not none and @stored_sitting is none

// Whether another tab has kept something newer. Damage or a clearing isn't a reason to stop a ride.
pub live is_taken = @stored_text != @own_text and @stored_sitting is not none

live other_tabs = storage.watch(key, on.outside_change: look())

fn look() { @stored_text = Storage.get(area, key) }

// A tab that was frozen may not have heard of a change.
task catch_up {
  run while sight.is_visible

  look()
}

// This looks again, since a ride may be lost by acting on old news.
pub fn waiting_now() -> Bookmark? {
  look()
  @waiting
}

// From now on, this tab's ride is the one to keep.
pub fn take_up() {
  look()
  @own_text = @stored_text
  @own_sitting_number = 1 + (@stored_sitting?.number else 0)
}

// `place` is none once the ride has ended. Returns false, and changes nothing, if it's been taken.
pub fn keep(place: Bookmark?) -> Bool {
  // Whatever it finds there, it never writes over the settings, the record or the tallies.
  claim before Storage.set(_, name, _) { name == "ride" }

  look()
  if @is_taken { return false }
  text = bookmark.write(Sitting { number: @own_sitting_number, bookmark: place })
  if text == @own_text { return true }

  // If there's no room, an earlier state mustn't be left to pass for the ride that you left.
  if not Storage.set(area, key, text) and @waiting != place { _ = Storage.set(area, key, none) }
  look()
  @own_text = @stored_text
  true
}
