// The towns that have been saved in this browser. No two of them share a name.
//
// They're always read back from storage, so they're just what a new visit would find. A
// storage.slot won't do, since it holds on to a value that storage refused, or no longer has.
import json
import storage
import ../rules/census { Census }

const towns_key = "towns"

var saved = stored_text()
live other_tabs = storage.watch(towns_key, on.outside_change: reload())

// Each entry is read by itself, so that a damaged one can't take the others with it.
live entries = json.try_decode<List<json.RawJson>>(@saved)
pub live towns = (@entries else []).filter_map(entry => json.try_decode<Census>(entry.text()))
pub live is_unreadable = @entries is none
pub live has_damaged_entry = @entries is some(all) and all.size > @towns.size

// The last town to be entered, if storage wouldn't take it.
var refused: Census? = none

pub fn reload() { @saved = stored_text() }

pub fn named(name: Str) -> Census? { @towns.first_where(town => town.name == name) }

pub fn has_refused(town: Census) -> Bool { @refused == town and not @towns.has(town) }

pub fn keep(town: Census) {
  change(kept => kept.filter(other => other.name != town.name) + [town])
  @refused = if @towns.has(town) { none } else { town }
}

// Returns false if the town is still saved.
pub fn forget(town: Census) -> Bool {
  change(kept => kept.filter(other => other != town))
  not @towns.has(town)
}

// It reads first, in case this tab has missed another's save, and last, to see what storage took.
fn change(changed: fn([Census]) -> List<Census>) {
  reload()
  _ = json.decode_saved<List<Census>>(@saved) catch _ {
    if not back_up_damaged(@saved) { return }
  }

  _ = Storage.set(:local, towns_key, json.encode(changed(@towns)))
  reload()
}

// Text that can't all be read gets a key of its own, before it's written over. Returns false if
// there's no room.
fn back_up_damaged(text: Str) -> Bool {
  var key = "{towns_key}.unread", number = 1
  while Storage.get(:local, key) is some(earlier) and earlier != text {
    number += 1
    key = "{towns_key}.unread.{number}"
  }

  Storage.set(:local, key, text)
}

fn stored_text() -> Text { Storage.get(:local, towns_key) else "[]" }
