// The dialog in which a teacher enters a town. Nothing on the page changes until it's submitted.
import browser
import icons { Icon }
import router
import widgets/dialog
import widgets/toasts
import ../rules/census { Census, max_brackets }
import ../rules/form { Form }
import ../rules/towns
import ../state/lesson
import ../state/shelf
import ./bracket_fields { BracketFields, focus_cell }
import ./paste_table { PasteTable }
import ./scroll_hint { ScrollHint }

const discard_question = "Discard your changes?"

pub view Editor(town: Census, on.close) {
  var form = Form(town)
  var is_pasting = false

  live problem = @form.shown_problem()
  live changes = @form.changes()
  live has_changes = @changes != :nothing

  task guard_changes {
    run while @has_changes

    await router.ask_before_leaving(discard_question)
  }

  action submit() {
    skip if running

    entered = @form.submit() catch found {
      if found.cell is some((id, field)) { focus_cell(id, field) }
      return
    }

    if not towns.samples.has(entered) {
      if not await may_save(entered, @form) { return }
      shelf.keep(entered)
    }

    lesson.visit(entered)
    await on.close()
  }

  action forget() {
    skip if running

    if not await may_forget(town, @has_changes) { return }
    if shelf.forget(town) {
      lesson.visit(towns.millbrook)
      await on.close()
    } else {
      toasts.show("This browser wouldn't forget {town.name}, so it's still saved.", kind: :warning)
    }
  }

  fn add_row() {
    @form.add_row()
    if @form.draft.rows.last() is some(row) { focus_cell(row.id, :name) }
  }

  fn remove_row(position: Int) {
    _ = @form.draft.rows.remove(position)
    if (@form.draft.rows.get(position) else @form.draft.rows.last()) is some(nearest) {
      focus_cell(nearest.id, :name)
    } else {
      Window.focus("add-bracket")
    }
  }

  action clear() {
    skip if running

    if @has_changes and not await may_discard() { return }
    @form.clear()
    Window.focus("town-name")
  }

  action leave() {
    skip if running

    if @has_changes and not await may_discard() { return }
    await on.close()
  }

  <dialog.AlertDialog class="editor" aria-label="Edit the town" on.close={leave()}>
    <form on.mount={take_over_escape()} on.submit={submit()}>
      <h2>"Who lives here?"</h2>
      <label>
        "Town name" <input id="town-name" placeholder="Our town" value={edit @form.draft.name}/>
      </label>
      <ScrollHint class="preface">
        <div>
          if @form.notes().is_empty() {
            <p class="muted">
              "A bracket's people are spread evenly over its range, or around its mean. Leave the "
              "highest blank if they all earn the same. You can paste cells from a spreadsheet."
            </p>
          } else {
            <div class="notes" role="status">
              for note in @form.notes() { <p>{note}</p> }
            </div>
          }
        </div>
      </ScrollHint>
      <ScrollHint class="rows">
        <BracketFields
          typed={edit @form.draft}
          faulty={@problem?.cell}
          on.remove={remove_row(value)}
        />
      </ScrollHint>
      <div class="row">
        <button
          type="button"
          id="add-bracket"
          disabled={@form.draft.rows.size >= max_brackets}
          on.click={add_row()}
        >
          <Icon name={icons.plus}/>"Add a bracket"
        </button>
        <button type="button" on.click={@is_pasting = true}>
          <Icon name={icons.clipboard_paste}/>"Paste a table"
        </button>
        <button type="button" class="ghost" on.click={clear()}>"Start from nothing"</button>
        if shelf.towns.has(town) {
          <button type="button" class="ghost end" on.click={forget()}>"Forget this town"</button>
        }
      </div>
      if @problem is some(problem) { <p class="alert danger" role="alert">{problem.message}</p> }
      <footer>
        <button type="button" on.click={leave()}>"Cancel"</button>
        <button class="primary">"Line them up"</button>
      </footer>
    </form>
  </dialog.AlertDialog>
  if @is_pasting {
    <PasteTable
      pasted={edit @form.pasted}
      has_changed_rows={@changes == :rows}
      on.fill={
        @form.fill(value)
        @is_pasting = false
      }
      on.close={@is_pasting = false}
    />
  }
}

// After a few Escapes in a row, Chromium would cancel the editor along with its question, and the
// editor would ask again. So the key is kept from the browser, and cancels just the top dialog.
fn take_over_escape() {
  document.on_keydown(event => {
    if event.key != "Escape" or event.is_composing { return }
    event.prevent_default()
    cancel_top_dialog()
  }, capture: true)
}

action cancel_top_dialog() {
  queue if running

  top = document.query_selector("dialog.confirm")
    else document.query_selector("dialog.paste-table")
    else document.query_selector("dialog.editor")
  if top?.as<HTMLDialogElement>() is some(open) { await open.request_close() }
}

fn may_discard() -> Bool {
  await dialog.confirm(discard_question, accept: "Discard", decline: "Keep editing")
}

fn may_forget(town: Census, has_changes: Bool) -> Bool {
  await dialog.confirm(
    "Forget {town.name}?",
    detail: if has_changes { "Your changes will be discarded too." } else { "" },
    accept: "Forget",
    is_destructive: true,
  )
}

// Asks before replacing any saved town but the one that the rows came from.
fn may_save(entered: Census, form: Form) -> Bool {
  namesake = shelf.named(entered.name) else return true
  if form.is_edit_of(namesake) or namesake == entered { return true }
  await dialog.confirm(
    "Replace your saved {entered.name}?",
    accept: "Replace",
    decline: "Keep editing",
  )
}
