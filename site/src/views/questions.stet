// What the editor asks before anything is lost. Escape always declines.
import browser
import widgets/dialog

pub const discard_question = "Discard your changes?"

pub fn may_discard() -> Bool {
  await dialog.confirm(discard_question, accept: "Discard", decline: "Keep editing")
}

pub fn may_replace_rows() -> Bool { await may_replace("the rows that you've changed") }

pub fn may_replace_saved(name: Str) -> Bool { await may_replace("your saved {name}") }

fn may_replace(what: Str) -> Bool {
  await dialog.confirm("Replace {what}?", accept: "Replace", decline: "Keep editing")
}

pub fn may_forget(name: Str, has_changes: Bool) -> Bool {
  await dialog.confirm(
    "Forget {name}?",
    detail: if has_changes { "Your changes will be discarded too." } else { "" },
    accept: "Forget",
    is_destructive: true,
  )
}

// After a few Escapes in a row, Chromium would cancel the editor along with its question, and the
// editor would ask again. So the key is kept from the browser, and cancels just the top dialog.
pub fn take_over_escape() {
  document.on_keydown(event => {
    if event.key != "Escape" or event.is_composing { return }
    event.prevent_default()
    cancel_top_dialog()
  }, capture: true)
}

action cancel_top_dialog() {
  queue if running

  top = document.query_selector("dialog.confirm")
    else document.query_selector("dialog.paste-table")
    else document.query_selector("dialog.editor")
  if top?.as<HTMLDialogElement>() is some(open) { await open.request_close() }
}
