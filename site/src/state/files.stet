// Swapping the whole street for another, and passing one on as a file.
import browser
import json
import storage
import widgets/toasts
import ../rules/example
import ../rules/shelf { Shelf }
import ../rules/street { Street }
import ./cursors
import ./plan
import ./scroll

// A street with all the obstacles that it can hold takes under a tenth of this many bytes.
const largest_file = 1_000_000

const shelf_key = "replaced streets"

live store = storage.slot(shelf_key, Shelf {})

pub live replaced = @store.value.streets

// There's no need to ask first, since the street that was here is kept.
pub fn switch_to(next: Street) {
  before = copy plan.saved

  // The menu offers these two anyway.
  if before != example.bare_street() and before != example.example_street() {
    if not plan.save_or_catch_up() { return }
    if not keep(before) {
      return toasts.show(
        "This browser's storage is full, so your street couldn't be kept, and hasn't been replaced. “Download” makes a copy of it.",
        kind: :error,
      )
    }
  }

  if not plan.replace_street(next) { return }
  cursors.start_over()
  scroll.show_cursors()
  toasts.show("Opened “{next.name}”. The street that was here is under “New street”.")
}

// Returns false if storage is too full. A browser that allows none keeps the street until a reload.
fn keep(street: Street) -> Bool {
  has_room = has_room_for(street)
  has_no_storage = not has_room and Storage.keys(:local).is_empty()
  if not has_room and not has_no_storage { return false }
  @store.change(it => it.put(street))
  has_no_storage or not @store.has_failed
}

// A slot goes on showing a change that it couldn't save, so the write is tried first without it.
fn has_room_for(street: Street) -> Bool {
  var shelf = copy @store.value
  shelf.put(street)
  was = Storage.get(:local, shelf_key)
  Storage.set(:local, shelf_key, json.encode(shelf)) and Storage.set(:local, shelf_key, was)
}

pub fn download() {
  Files.download(File([json.encode(plan.saved)], "mural-street.json"))
}

pub action open(file: File) {
  queue if running

  text = if Files.size(file) <= largest_file { await Files.read_text(file) } else { none }
  if text is some(found) and json.try_decode<Street>(found) is some(next) {
    switch_to(next)
  } else {
    toasts.show("That file isn't a street that this page can read.", kind: :error)
  }
}
