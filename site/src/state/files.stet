// Swapping the whole street for another, and passing one on as a file.
import browser
import json
import storage
import widgets/toasts
import ../rules/example
import ../rules/shelf { Shelf }
import ../rules/street { Street }
import ./cursors
import ./plan
import ./scroll

// A street with all the obstacles that it can hold takes under a tenth of this many bytes.
const largest_file = 1_000_000

live store = storage.slot("replaced streets", Shelf {})

pub live replaced = @store.value.streets

// There's no need to ask first, since the street that was here is kept.
pub fn switch_to(next: Street) {
  before = copy plan.saved
  if not plan.replace_street(next) { return }

  // The menu offers these two anyway.
  if before != example.bare_street() and before != example.example_street() {
    @store.change(it => it.put(before))
  }

  cursors.start_over()
  scroll.show_cursors()
  toasts.show("Opened “{next.name}”. The street that was here is under “New street”.")
}

pub fn download() {
  Files.download(File([json.encode(plan.saved)], "mural-street.json"))
}

pub action open(file: File) {
  queue if running

  text = if Files.size(file) <= largest_file { await Files.read_text(file) } else { none }
  if text is some(found) and json.try_decode<Street>(found) is some(next) {
    switch_to(next)
  } else {
    toasts.show("That file isn't a street that this page can read.", kind: :error)
  }
}
