// Keeps the diary in the browser's storage, and in step with the other tabs.
import json
import storage
import ./hills/diary { Diary }
import ./hills/merge { merged }
import ./hills/salvage { read_whole, salvage }

const save_key = "sheepfold"

// What storage held. `diary` is none if the text is damaged.
data Reading { text: Text?, diary: Diary? }

fn reading_of(text: Str?) -> Reading {
  Reading { text, diary: if text is some(found) { read_whole(found) } else { Diary() } }
}

// `on.outside_change` runs when another tab's save has been taken in.
pub helper saved_diary(on.outside_change) {
  var reading = reading_of(Storage.get(:local, save_key))
  pub live is_damaged = @reading.diary is none

  // `value` is `base` with whatever this tab has yet to save.
  var base = @reading.diary else salvage(@reading.text else "")
  pub var value = @base

  // What the latest save would have kept, if it failed.
  var refused: Diary? = none
  pub var shows_notice = false

  live other_tabs = storage.watch(save_key, on.outside_change: read_again())

  // The slot only writes, since after a failed save it stops reading. It sets damaged text aside,
  // and won't erase what a later release has saved.
  live slot = storage.slot<Text>(
    save_key,
    "",
    from_text: text => if is_whole(text) { text } else { none },
    to_text: text => text,
    shows_notice: false,
  )

  // Reading thirty hills takes a second, so the slot is told what has been found already.
  fn is_whole(text: Str) -> Bool {
    if @reading.text == text { not @is_damaged } else { read_whole(text) is not none }
  }

  // If the text has been damaged, this tab keeps the diary that it has, and loses nothing.
  pub fn read_again() {
    text = Storage.get(:local, save_key)
    if text == @reading.text { return }
    @reading = reading_of(text)
    theirs = @reading.diary else return
    @value = if @value == @base { theirs } else { merged(@base, @value, theirs) }
    @base = theirs
    on.outside_change()
  }

  pub fn change<R: Owned>(make_change: fn(edit Diary) -> R) -> R {
    read_again()
    result = make_change(edit @value)
    write(json.encode(@value))
    result
  }

  fn write(text: Str) {
    if @reading.text != text {
      @slot.set(text)
      if @slot.has_failed { return note_failure() }
    }

    (@reading, @base) = (Reading { text, diary: @value }, @value)
    (@refused, @shows_notice) = (none, false)
  }

  // Once the notice has been dismissed, it takes more than a wall to bring it back.
  fn note_failure() {
    if @refused is not some(before) or @value.has_gained_on(before) { @shows_notice = true }
    @refused = @value
  }

  pub fn dismiss_notice() { @shows_notice = false }
}
