// The towns that have been saved in this browser. No two of them share a name.
import json
import storage
import ../rules/census { Census }

const towns_key = "towns"

// The slot does the saving, and sets aside any text that it can't read. But it goes on showing a
// value that storage doesn't have, so the towns are read from the text that a new visit would find.
live slot = storage.slot(towns_key, List<Census>(), shows_notice: false)
var saved = stored_text()
live other_tabs = storage.watch(towns_key, on.outside_change: @saved = stored_text())

pub live towns = json.try_decode<List<Census>>(@saved) else []

// The last town to be entered, if storage wouldn't take it.
var refused: Census? = none

pub fn named(name: Str) -> Census? { @towns.first_where(town => town.name == name) }

pub fn has_refused(town: Census) -> Bool { @refused == town and not @towns.has(town) }

pub fn keep(town: Census) {
  change(kept => kept.filter(other => other.name != town.name) + [town])
  @refused = if @towns.has(town) { none } else { town }
}

// Returns false if the town is still saved.
pub fn forget(town: Census) -> Bool {
  change(kept => kept.filter(other => other != town))
  not @towns.has(town)
}

// It reads first, in case this tab has missed another's save.
fn change(changed: fn([Census]) -> List<Census>) {
  @saved = stored_text()
  @slot.set(changed(@towns))
  @saved = stored_text()
}

fn stored_text() -> Text { Storage.get(:local, towns_key) else "[]" }
