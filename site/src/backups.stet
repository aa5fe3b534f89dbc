// Copies the whole diary out to a file, or replaces it.
import browser
import json
import time
import widgets/dialog
import widgets/toasts
import ./recording
import ./rules/diary { Diary }
import ./store
import ./today

pub fn download() {
  name = "watering-diary-{time.Date.from_day_number(today.day)}.json"
  Files.download(File([store.backup_text()], name))
}

pub action restore(file: File) {
  skip if running

  text = await Files.read_text(file) else ""
  backup = read_backup(text) else {
    toasts.show("That file isn't a backup of this diary, so nothing was changed.", kind: :error)
    return
  }

  detail =
    "It has {backup.pots.size.with_noun("plant", "plants")}, and replaces all that's here now."
  if await dialog.confirm(
    "Restore this backup?",
    detail: detail,
    accept: "Restore it",
    is_destructive: true,
  ) {
    replace_diary(backup)
    toasts.show("The backup has been restored.", kind: :success)
  }
}

fn read_backup(text: Str) -> Diary? {
  backup = try json.try_decode<Diary>(text)
  if backup.has_sound_ids() { backup } else { none }
}

pub action start_afresh() {
  skip if running

  detail = "All of the plants that are here now will be removed, with their entries."
  if await dialog.confirm(
    "Start with an empty shelf?",
    detail: detail,
    accept: "Empty it",
    is_destructive: true,
  ) {
    var empty = Diary()
    empty.hemisphere = store.home.hemisphere
    _ = empty.add_room("Living room", :ordinary)
    replace_diary(empty)
  }
}

fn replace_diary(next: Diary) {
  // An Undo that's on offer belongs to the diary that's going.
  recording.offer_undo.stop()
  store.replace(next)
}
