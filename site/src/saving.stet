// Keeps the diary in the browser's storage, and in step with the other tabs.
import browser
import json
import storage
import ./hills/diary { Diary }
import ./hills/merge { merged }
import ./hills/salvage { read_whole, salvage }
import ./notice

const save_key = "sheepfold"

// What storage held. `diary` is none if the text is damaged.
data Reading { text: Text?, diary: Diary? }

fn reading_of(text: Str?) -> Reading {
  Reading { text, diary: if text is some(found) { read_whole(found) } else { Diary() } }
}

// A tab sees storage as it was when its turn began, and hears of other tabs' saves only between
// turns. This gives up its turn until it has had a few quick ones in a row, so that what it sees is
// only moments old. A tab that's never idle still has to save, so it doesn't try for ever.
fn wait_for_lull() {
  var quick_turns = 0
  for _ in 0..50 {
    start = Clock.monotonic()
    await sleep(0s)
    quick_turns = if Clock.monotonic() - start <= 2ms { quick_turns + 1 } else { 0 }
    if quick_turns == 3 { return }
  }
}

// `on.outside_change` runs when another tab's save has been taken in.
pub helper saved_diary(on.outside_change) {
  var reading = reading_of(Storage.get(:local, save_key))
  live is_damaged = @reading.diary is none

  // `value` is `base` with whatever this tab has yet to save.
  var base = @reading.diary else salvage(@reading.text else "")
  pub var value = @base

  // What the latest save would have kept, if it failed.
  var refused: Diary? = none

  live other_tabs = storage.watch(save_key, on.outside_change: read_again())

  // The slot only writes, since after a failed save it stops reading. It sets damaged text aside,
  // and won't erase what a later release has saved.
  live slot = storage.slot<Text>(
    save_key,
    "",
    from_text: text => if is_whole(text) { text } else { none },
    to_text: text => text,
    shows_notice: false,
  )

  // This runs only as the page opens, since later damage costs this tab nothing.
  task report_damage {
    if @is_damaged {
      notice.post(:damage, "Some saved work couldn’t be read, and has been left out.")
    }
  }

  // Reading many hills is slow, so the slot is told what has been found already.
  fn is_whole(text: Str) -> Bool {
    if @reading.text == text { not @is_damaged } else { read_whole(text) is not none }
  }

  // If the text has been damaged, this tab keeps the diary that it has, and loses nothing.
  pub fn read_again() {
    text = Storage.get(:local, save_key)
    if text == @reading.text { return }
    @reading = reading_of(text)
    theirs = @reading.diary else return
    @value = if @value == @base { theirs } else { merged(@base, @value, theirs) }
    @base = theirs
    on.outside_change()
  }

  // The change shows at once, and is saved a moment later.
  pub fn change<R: Owned>(make_change: fn(edit Diary) -> R) -> R {
    read_again()
    result = make_change(edit @value)
    save()
    result
  }

  // All that's slow comes before the lull, so that another tab has no time to save after it.
  action save() {
    restart if running

    loop {
      read_again()
      (seen, diary, text) = (@reading.text, @value, json.encode(@value))
      await wait_for_lull()
      if Storage.get(:local, save_key) == seen { return write(diary, text) }
    }
  }

  pub live is_saving = save.running

  // A page that's going gets no more turns.
  task save_before_leaving {
    window.on_pagehide(_ => {
      if not save.running { return }
      save.stop()
      read_again()
      write(@value, json.encode(@value))
    })
  }

  fn write(take diary: Diary, text: Str) {
    if @reading.text != text {
      @slot.set(text)
      if @slot.has_failed { return note_failure(diary) }
    }

    (@reading, @base) = (Reading { text, diary }, diary)
    @refused = none
    notice.withdraw(:failed_save)
  }

  // Once the notice has been dismissed, it takes more than a wall to bring it back.
  fn note_failure(diary: Diary) {
    if @refused is not some(before) or diary.has_gained_on(before) {
      notice.post(:failed_save, "Your changes couldn't be saved on this device.")
    }

    @refused = diary
  }
}
